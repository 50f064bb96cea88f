// The text of the boxes that tests share.
pub const model_t: Str = embed "../examples/model-t.box"
pub const simpson: Str = embed "../examples/simpson.box"
pub const ravigneaux: Str = embed "../examples/ravigneaux.box"
pub const wilson: Str = embed "../examples/wilson.box"

// The Simpson and Ravigneaux examples, with the rear band in place of the freewheel.
pub const banded_simpson = """
  input turbine
  output tailshaft
  shaft front-ring sun-shell rear-carrier
  carrier tailshaft carries front
  sun sun-shell 28 meshes front 17
  ring front-ring 62 meshes front 17
  carrier rear-carrier carries rear
  sun sun-shell 28 meshes rear 17
  ring tailshaft 62 meshes rear 17
  clutch forward-clutch joins turbine front-ring
  clutch direct-clutch joins turbine sun-shell
  band kickdown-band holds sun-shell
  band rear-band holds rear-carrier
  gear first applies forward-clutch rear-band
  gear second applies forward-clutch kickdown-band
  gear third applies forward-clutch direct-clutch
  gear reverse applies direct-clutch rear-band
  gear neutral

  """

pub const banded_ravigneaux = """
  input turbine
  output tailshaft
  shaft forward-sun reverse-sun cage
  carrier cage carries short long
  sun forward-sun 28 meshes short 16
  planet short 16 meshes long 17
  sun reverse-sun 32 meshes long 17
  ring tailshaft 67 meshes long 17
  clutch front-clutch joins turbine forward-sun
  clutch rear-clutch joins turbine reverse-sun
  band front-band holds reverse-sun
  band rear-band holds cage
  gear first applies front-clutch rear-band
  gear second applies front-clutch front-band
  gear third applies front-clutch rear-clutch
  gear reverse applies rear-clutch rear-band
  gear neutral

  """

// Gears to add to a Simpson box. They hold the input, the output, and both.
pub const stall_gear = "gear stall applies direct-clutch kickdown-band\n"
pub const park_gear = "gear park applies kickdown-band rear-band\n"
pub const lock_gear = "gear lock applies direct-clutch kickdown-band rear-band\n"

// In hill, two bands hold one drum.
pub const twin_bands = model_t + "band twin holds low-drum\ngear hill applies low-band twin\n"

// The link has gearing but no band or clutch, and the coupling has clutches but no gearing.
pub const two_stage = """
  input engine
  output tailshaft
  shaft drum link coupling
  carrier link carries front
  sun engine 30 meshes front 15
  ring drum 60 meshes front 15
  carrier tailshaft carries rear
  sun link 30 meshes rear 15
  ring drum 60 meshes rear 15
  band low-band holds drum
  clutch near joins engine coupling
  clutch far joins coupling tailshaft
  gear low applies low-band
  gear high applies near far
  """

// Each gearset has a freewheel, so this drives with nothing applied.
pub const overdrive = """
  input engine
  output tailshaft
  shaft low-sun middle top-sun
  carrier middle carries front
  sun low-sun 30 meshes front 20
  ring engine 70 meshes front 20
  carrier middle carries rear
  sun top-sun 20 meshes rear 20
  ring tailshaft 60 meshes rear 20
  clutch direct joins engine low-sun
  band overdrive holds top-sun
  band brake holds tailshaft
  freewheel sprag lets low-sun overrun case
  freewheel roller lets tailshaft overrun middle
  """

// The sprag holds the sun only while a band holds its race.
pub const two_freewheels = """
  input turbine
  output tail
  shaft rear-ring sun race reaction
  carrier tail carries rp
  sun sun 37 meshes rp 20
  ring rear-ring 77 meshes rp 20
  carrier reaction carries fp
  sun sun 37 meshes fp 20
  ring tail 77 meshes fp 20
  clutch forward joins turbine rear-ring
  clutch direct joins turbine sun
  band intermediate holds race
  freewheel sprag lets sun overrun race
  freewheel roller lets reaction overrun case
  band front-band holds sun
  band rear-band holds reaction
  gear D1 applies forward
  gear D2 applies forward intermediate
  gear D3 applies forward intermediate direct
  gear L2 applies forward intermediate front-band
  gear L1 applies forward rear-band
  gear R applies direct rear-band
  gear N
  """

// The pump carries no load, and the band does the sprag's work.
pub const pump = """
  input engine
  output tailshaft
  shaft drum pump
  carrier tailshaft carries p
  sun engine 32 meshes p 17
  ring drum 66 meshes p 17
  freewheel sprag lets drum overrun case
  clutch pump-clutch joins engine pump
  band low-band holds drum
  clutch top-clutch joins drum engine
  gear both applies low-band top-clutch pump-clutch
  gear low applies low-band
  gear top applies top-clutch pump-clutch
  """

// This has no bands, clutches or freewheels.
pub const hub = """
  input axle
  output wheel
  carrier wheel carries p
  sun axle 20 meshes p 20
  ring case 60 meshes p 20
  """

# A three-speed automatic with two gearsets on one sun, as in a TorqueFlite.
# First drives through the sprag, and coasts. Low adds the rear band, and brakes.
input turbine
output tailshaft
shaft front-ring sun-shell rear-carrier

carrier tailshaft carries front
sun  sun-shell  28 meshes front 17
ring front-ring 62 meshes front 17

carrier rear-carrier carries rear
sun  sun-shell  28 meshes rear 17
ring tailshaft  62 meshes rear 17

clutch forward-clutch joins turbine front-ring
clutch direct-clutch joins turbine sun-shell
band kickdown-band holds sun-shell
band rear-band holds rear-carrier
freewheel sprag lets rear-carrier overrun case

gear low applies forward-clutch rear-band
gear first applies forward-clutch
gear second applies forward-clutch kickdown-band
gear third applies forward-clutch direct-clutch
gear reverse applies direct-clutch rear-band
gear neutral

# A three-speed automatic with long and short planets on one carrier, as in a
# Borg-Warner 35.
# First drives through the sprag, and coasts. Low adds the rear band, and brakes.
input turbine
output tailshaft
shaft forward-sun reverse-sun cage

carrier cage carries short long
sun    forward-sun 28 meshes short 16
planet short       16 meshes long 17
sun    reverse-sun 32 meshes long 17
ring   tailshaft   67 meshes long 17

clutch front-clutch joins turbine forward-sun
clutch rear-clutch joins turbine reverse-sun
band front-band holds reverse-sun
band rear-band holds cage
freewheel sprag lets cage overrun case

gear low applies front-clutch rear-band
gear first applies front-clutch
gear second applies front-clutch front-band
gear third applies front-clutch rear-clutch
gear reverse applies rear-clutch rear-band
gear neutral

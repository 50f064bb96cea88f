# A four-speed preselector in Wilson's layout, with made-up tooth counts. It
# names no gears, so each band or clutch is a gear by itself.
input engine
output tailshaft
shaft first-drum second-drum third-drum reverse-drum

carrier tailshaft carries p1
sun  engine       23 meshes p1 23
ring first-drum   69 meshes p1 23

carrier first-drum carries p2
sun  engine       23 meshes p2 23
ring second-drum  69 meshes p2 23

carrier second-drum carries p3
sun  third-drum   20 meshes p3 19
ring first-drum   58 meshes p3 19

carrier tailshaft carries pr
sun  first-drum   29 meshes pr 20
ring reverse-drum 69 meshes pr 20

band first holds first-drum
band second holds second-drum
band third holds third-drum
clutch top joins engine third-drum
band reverse holds reverse-drum

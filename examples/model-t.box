# Ford Model T. It has no ring gears: three suns mesh with the steps of the
# "triple gears", which are pinned to the flywheel.
input flywheel
output tailshaft
shaft low-drum reverse-drum

carrier flywheel carries triple
sun tailshaft    27 meshes triple 27
sun low-drum     21 meshes triple 33
sun reverse-drum 30 meshes triple 24

band low-band holds low-drum
band reverse-band holds reverse-drum
band brake-band holds tailshaft
clutch high-clutch joins flywheel tailshaft

gear low applies low-band
gear high applies high-clutch
gear reverse applies reverse-band
gear neutral
gear brake applies brake-band

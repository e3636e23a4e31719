name,light_current,saturation_current,voltage_scale,series_resistance,shunt_resistance,bypass_drop
sun 1,9,1e-10,1.5,0.3,400,0.5
sun 2,9,1e-10,1.5,0.3,400,0.5
sun 3,9,1e-10,1.5,0.3,400,0.5
tree,7.5,1e-10,1.5,0.3,480,0.5
chimney,2.5,1e-10,1.5,0.3,1440,0.5

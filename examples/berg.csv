name,ra_deg,dec_deg,mag
Andromeda,10.6847,41.2690,3.4
Origin survey,0.005,-0.001,21.0
3C 273,187.2779,2.0524,12.9

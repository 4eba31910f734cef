dam,limit,from,to,value
Highgate,turbine_out,3,4,2
Highgate,max_level,1,8,436.5 to 435.65
Millrace,min_flow,1,2,55

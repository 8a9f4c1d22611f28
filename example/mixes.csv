mix,min_result,min_average,average_of,starting_gain
C30,26.5,30,3,1.35
C40,36,40,3,1.30

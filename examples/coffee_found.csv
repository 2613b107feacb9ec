apex_time,area,start,end
49.2,260.0,40,62
134.8,377.0,120,143.8
150.8,343.0,143.8,190
259.3,1110.0,243,330
395.5,1300.0,373,480
565.5,749.2,536,599.9

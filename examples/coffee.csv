name,retention,width,tailing,amount
trigonelline,48,2,1.5,260
theobromine,132,3,5,420
theophylline,148,3.2,6,300
chlorogenic acid,255,4,9,900
caffeic acid,272,4,7,210
caffeine,390,5,12,1300
ferulic acid,556,6,38,1100

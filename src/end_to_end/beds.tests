// Test beds that are written out by hand, so that a test of a score doesn't depend on making one.
import server/scenarios { write_file }

// The text of truth.csv and of signal.csv.
pub data Bed { truth: Text, signal: Text }

// Writes the files in bed/.
pub fn Bed.write(self) {
  write_file("bed/truth.csv", @truth)
  write_file("bed/signal.csv", @signal)
}

// Twice, two peaks are just 2 s apart, so that they compete for a found peak.
pub const close_bed = Bed {
  truth: """
    id,name,apex_time,height,true_area,area_before,area_inside,area_after
    1,a,10,39.89422804014327,100,0,100,0
    2,b,12,79.78845608028654,200,0,200,0
    3,c,30,19.947114020071634,50,0,50,0
    4,d,40,19.947114020071634,50,0,50,0
    5,e,60,31.915382432114615,80,0,80,3.9253711417190114e-196
    6,f,62,31.915382432114615,80,0,80,6.499095575727536e-171
    7,g,80,398.9422804014327,1000,0,1000,7.619853024160595e-21

    """,
  signal: """
    time,signal,baseline
    0,7.694598630999186e-21,0
    10,50.69242134278088,0
    20,1.0104542282492763e-12,0
    30,19.947114020071634,0
    40,19.947114020071634,0
    50,1.0002978216435452e-20,0
    60,36.23465975316966,0
    70,4.0418176978461656e-13,0
    80,398.9422804014327,0
    90,7.69459862670642e-20,0

    """,
}

// Two peaks coincide, one has no area, one is at the last sample, and one is after it.
pub const odd_bed = Bed {
  truth: """
    id,name,apex_time,height,true_area,area_before,area_inside,area_after
    1,big,20,179.5240261806447,900,0,900,1.012419635825298e-265
    2,"2,4-D",20,19.947114020071634,100,0,100,1.1249107064725533e-266
    3,blank,50,0,0,0,0,0
    4,last,90,7.978845608028654,40,0,20,20
    5,late,95,13.962979814050145,70,0,0.43467657280433114,69.56532342719566

    """,
  signal: """
    time,signal,baseline
    0,3.84729931335321e-20,0
    10,0.0007433597573671489,0
    20,199.47114020071635,0
    30,0.0007433597573671489,0
    40,3.84729931335321e-20,0
    50,2.765354774922208e-47,0
    60,1.1061419099688832e-48,0
    70,1.5389197253429271e-21,0
    80,0.000029734398814807825,0
    90,8.592336125303552,0

    """,
}

// The last three peaks come after the last sample. One of those has no area.
pub const late_bed = Bed {
  truth: """
    id,name,apex_time,height,true_area,area_before,area_inside,area_after
    1,a,3,39.89422804014327,100,0.13498980316301035,99.86501009817822,9.865876450377015e-8
    2,b,8,79.78845608028654,200,1.3322676295501878e-13,168.26894921370845,31.731050786291416
    3,c,9.001,39.89422804014327,100,0,49.96010577860892,50.03989422139108
    4,blank,9.5,0,0,0,0,0
    5,d,10.5,119.68268412042981,300,0,20.042160380657425,279.95783961934256

    """,
  signal: """
    time,signal,baseline
    0,0.8096340724088282,0.36644923121401685
    1,6.102566715221207,0.7034700620749561
    2,24.99132119580591,0.7942475278078761
    3,40.67815805306019,0.7836320649875747
    4,24.838031577257162,0.6140450697300908
    5,6.483236229389166,0.18440799565967442
    6,11.570085085322981,-0.11794523892108806
    7,53.93927651106605,-0.11836277871317823
    8,109.2659137799141,0.045943492079410654
    9,127.12983530548006,-0.01379699873866538

    """,
}

// The one peak is so small that an error can overflow. The lines end with CR LF.
pub const faint_bed = Bed {
  truth: """
    id,name,apex_time,height,true_area,area_before,area_inside,area_after\r
    1,trace,1,3.989422804014327e-301,1e-300,1.5865525393145707e-301,6.826894921370859e-301,1.5865525393145707e-301\r

    """,
  signal: """
    time,signal,baseline\r
    0,2.4197072451914337e-301,0\r
    1,3.989422804014327e-301,0\r
    2,2.4197072451914337e-301,0\r

    """,
}

// The signal lacks a column.
pub const misheaded_bed = Bed {
  truth: """
    id,name,apex_time,height,true_area,area_before,area_inside,area_after

    """,
  signal: """
    time,signal
    0,0

    """,
}

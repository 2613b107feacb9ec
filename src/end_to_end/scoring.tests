// A score's report, its counts and its exit code.
import io
import server/scenarios { CommandResult, run_command, write_file }
import ./beds { close_bed, faint_bed, late_bed, odd_bed }
import ./saved { files_in, text_of, truth_in }
import ./tool { Setup, each_plot_flag, header, with_tool, write_found }

fn scored(exit_code: Int, summary: Str, rows: Str) -> CommandResult {
  heading = "id,name,apex_time,found_time,expected_area,found_area,error_percent,verdict"
  CommandResult { exit_code, stdout: "{heading}\n{rows}", stderr: "{summary}\n" }
}

test "the coffee's peaks are scored, as split by dropped lines and by a fit" with scenarios {
  flag = each_plot_flag()
  with_tool(() => {
    write_file(
      "coffee.csv",
      """
        name,retention,width,tailing,amount
        trigonelline,48,2,1.5,260
        theobromine,132,3,5,420
        theophylline,148,3.2,6,300
        chlorogenic acid,255,4,9,900
        caffeic acid,272,4,7,210
        caffeine,390,5,12,1300
        ferulic acid,556,6,38,1100

        """,
    )
    expect run_command("coffee.csv --out bed --length 600 --rate 10 --drift 8 --seed 7{flag}")
      == CommandResult {}

    write_file(
      "drop.csv",
      """
        apex_time,area,start,end
        49.2,260.0,40,62
        134.8,377.0,120,143.8
        150.8,343.0,143.8,190
        259.3,1110.0,243,330
        395.5,1300.0,373,480
        565.5,749.2,536,599.9

        """,
    )
    expect run_command("score bed drop.csv") == scored(
      3,
      "2 ok, 4 off, 1 merged, 0 missed, 0 extra, 0 absent",
      """
        1,trigonelline,49.154826486260575,49.2,260,260,0.00,ok
        2,theobromine,134.79188368292287,134.8,420,377,-10.24,off
        3,theophylline,151.15793608833164,150.8,300,343,14.33,off
        4,chlorogenic acid,259.29978303071226,259.3,900,1110,23.33,off
        5,caffeic acid,275.81536387552126,,210,,,merged
        6,caffeine,395.5317351484585,395.5,1300,1300,0.00,ok
        7,ferulic acid,565.4661723573142,565.5,1100,749.2,-31.89,off

        """,
    )

    write_file(
      "fit.csv",
      """
        area, peak, apex_time
        745, g, 565.5

        1299.99, f, 395.5
        220.5, e, 275.8
        890, d, 259.3
        303, c, 151.2
        417, b, 134.8
        2.6e2, a, 49.2

        """,
    )
    expect run_command("score bed fit.csv --against inside") == scored(
      0,
      "7 ok, 0 off, 0 merged, 0 missed, 0 extra, 0 absent",
      """
        1,trigonelline,49.154826486260575,49.2,260,260,0.00,ok
        2,theobromine,134.79188368292287,134.8,420,417,-0.71,ok
        3,theophylline,151.15793608833164,151.2,300,303,1.00,ok
        4,chlorogenic acid,259.29978303071226,259.3,900,890,-1.11,ok
        5,caffeic acid,275.81536387552126,275.8,210,220.5,5.00,ok
        6,caffeine,395.5317351484585,395.5,1299.9999640988622,1299.99,0.00,ok
        7,ferulic acid,565.4661723573142,565.5,749.1819633806317,745,-0.56,ok

        """,
    )
  })
}

test "a test bed without its plot is scored like any other" with scenarios {
  with_tool(() => {
    write_file("mix.csv", "{header}broad,40,2,0,200\nspike,10,0.25,0,50\nlate,70,2,0,80\n")
    expect run_command("--no-plot mix.csv --length 60 --rate 2 --out quick") == CommandResult {
      stderr: "chromatogram: warning: peak 1 is narrower than the time between samples, so they may not add up to its area\n",
    }

    write_found("40.5,190\n10,51\n")
    expect run_command("score quick found.csv") == scored(
      0,
      "2 ok, 0 off, 0 merged, 0 missed, 0 extra, 1 absent",
      """
        1,spike,10,10,50,51,2.00,ok
        2,broad,40,40.5,200,190,-5.00,ok
        3,late,70,,80,,,absent

        """,
    )
  })
}

test "the most pairs are made, and ties go to the earlier peak" with scenarios {
  with_tool(() => {
    close_bed.write()
    write_file(
      "found.csv",
      """
        apex_time,area
        80.5,1200
        13.4,200
        11.4,100
        32,47.5
        42.001,50
        61,160
        79.5,1050.1
        5,-3

        """,
    )
    expect run_command("score bed found.csv") == scored(
      3,
      "3 ok, 2 off, 0 merged, 2 missed, 3 extra, 0 absent",
      """
        1,a,10,11.4,100,100,0.00,ok
        2,b,12,13.4,200,200,0.00,ok
        3,c,30,32,50,47.5,-5.00,ok
        4,d,40,,50,,,missed
        5,e,60,61,80,160,100.00,off
        6,f,62,,80,,,missed
        7,g,80,79.5,1000,1050.1,5.01,off
        ,,,5,,-3,,extra
        ,,,42.001,,50,,extra
        ,,,80.5,,1200,,extra

        """,
    )
  })
}

test "coinciding peaks are told apart by area, and absent ones don't fail a score" with scenarios {
  with_tool(() => {
    odd_bed.write()
    write_found("90,40\n20.0004,100.004\n20,899.99\n")
    expect run_command("score bed found.csv --window 0 --tolerance 0") == scored(
      0,
      "3 ok, 0 off, 0 merged, 0 missed, 0 extra, 2 absent",
      """
        1,big,20,20,900,899.99,0.00,ok
        2,"2,4-D",20,20.0004,100,100.004,0.00,ok
        3,blank,50,,0,,,absent
        4,last,90,90,40,40,0.00,ok
        5,late,95,,70,,,absent

        """,
    )
  })
}

test "twins go by id, and times by the millisecond, even below 0 or on a half" with scenarios {
  with_tool(() => {
    write_file(
      "score",
      """
        amount, note, name, retention, width, tailing
        800,x,half,30.0005,1,0

        30,x,z,20,1,0
        30,x,y,20,1,0
        80,x,edge,0,1,0

        """,
    )
    expect run_command("-o bed score --length 50 --rate 2 --drift 0") == CommandResult {}

    write_found("30.002,801\n20,30\n-0.001,38\n")
    expect run_command("score --against inside bed found.csv --window 0.001") == scored(
      3,
      "3 ok, 0 off, 0 merged, 1 missed, 0 extra, 0 absent",
      """
        1,edge,0,-0.001,40,38,-5.00,ok
        2,z,20,20,30,30,0.00,ok
        3,y,20,,30,,,missed
        4,half,30.0005,30.002,800,801,0.13,ok

        """,
    )
  })
}

test "an error that overflows is off at any tolerance, in a bed with CR LF" with scenarios {
  with_tool(() => {
    faint_bed.write()
    write_found("1,1e30\r\n")
    expect run_command("score bed found.csv --tolerance 1e6") == scored(
      3,
      "0 ok, 1 off, 0 merged, 0 missed, 0 extra, 0 absent",
      "1,trace,1,1,1e-300,1e+30,inf,off\n",
    )
  })
}

test "a peak within a found one's span is merged, unless it's absent" with scenarios {
  with_tool(() => {
    odd_bed.write()
    write_file("found.csv", "start,end,apex_time,area\n20,28,23,1000\n45,55,50,12\n")
    expect run_command("score bed found.csv") == scored(
      3,
      "0 ok, 0 off, 2 merged, 1 missed, 2 extra, 2 absent",
      """
        1,big,20,,900,,,merged
        2,"2,4-D",20,,100,,,merged
        3,blank,50,,0,,,absent
        4,last,90,,40,,,missed
        5,late,95,,70,,,absent
        ,,,23,,1000,,extra
        ,,,50,,12,,extra

        """,
    )
  })
}

test "a peak that the recording's end cuts off may be reported" with scenarios {
  with_tool(() => {
    write_file("late.csv", "{header}a,19.95,1,0,100\n")
    write_found("19.9,48")
    expect run_command("late.csv --out bed/. --length 20 --rate 10") == CommandResult {}
    expect run_command("score bed found.csv --against inside") == scored(
      0,
      "1 ok, 0 off, 0 merged, 0 missed, 0 extra, 0 absent",
      "1,a,19.95,19.9,48.00611941616273,48,-0.01,ok\n",
    )
  })
}

test "late peaks get only the found peaks after the others' last pair" with scenarios {
  with_tool(() => {
    late_bed.write()
    write_found("3,100\n8.9,200\n")
    expect run_command("score bed found.csv") == scored(
      0,
      "2 ok, 0 off, 0 merged, 0 missed, 0 extra, 3 absent",
      """
        1,a,3,3,100,100,0.00,ok
        2,b,8,8.9,200,200,0.00,ok
        3,c,9.001,,100,,,absent
        4,blank,9.5,,0,,,absent
        5,d,10.5,,300,,,absent

        """,
    )

    write_found("3,100\n7.5,9\n8,200\n9.5,50\n")
    expect run_command("score bed found.csv") == scored(
      3,
      "2 ok, 1 off, 0 merged, 0 missed, 1 extra, 2 absent",
      """
        1,a,3,3,100,100,0.00,ok
        2,b,8,8,200,200,0.00,ok
        3,c,9.001,9.5,100,50,-50.00,off
        4,blank,9.5,,0,,,absent
        5,d,10.5,,300,,,absent
        ,,,7.5,,9,,extra

        """,
    )

    write_found("10.2,20\n8.8,50\n")
    expect run_command("score bed found.csv --against inside --window 0.5") == scored(
      3,
      "2 ok, 0 off, 0 merged, 2 missed, 0 extra, 1 absent",
      """
        1,a,3,,99.86501009817822,,,missed
        2,b,8,,168.26894921370845,,,missed
        3,c,9.001,8.8,49.96010577860892,50,0.08,ok
        4,blank,9.5,,0,,,absent
        5,d,10.5,10.2,20.042160380657425,20,-0.21,ok

        """,
    )
  })
}

test "any test bed passes with its own peaks, and no file changes" (setup: Setup, is_inside: Bool)
    with scenarios {
  with_tool(() => {
    setup.run()
    last_time = F64(setup.length) - 1.0 / F64(setup.rate)
    var perfect = "apex_time,area\n", count = 0
    for row in reverse truth_in("bed") {
      area = if is_inside { row.area_inside } else { row.true_area }
      if area == 0.0 or row.apex_time.round_to(3) > last_time.round_to(3) { continue }
      perfect.add("{row.apex_time},{area}\n")
      count += 1
    }

    write_file("found.csv", perfect)
    earlier = (files_in("bed"), io.list_names("bed"))
    against = if is_inside { "inside" } else { "whole" }
    outcome = run_command("score --against {against} bed found.csv")
    expect outcome.exit_code == 0 and outcome.stdout.count(",0.00,ok\n") == count
    expect (files_in("bed"), io.list_names("bed")) == earlier and text_of("found.csv") == perfect
  })
}

// The plot, as read back and compared with the CSV files beside it.
import server/scenarios { CommandResult, run_command }
import ../picture { Spot, tolerance }
import ./saved { plot_in, signal_in, truth_in }
import ./tool { Setup, with_tool }

test "the legend gives a cut-off peak's whole area, and the share that's lost" with scenarios {
  with_tool(() => {
    expect run_command("mix.csv -o bed --length 60 --rate 20") == CommandResult {}
    [first, _, trailing] = plot_in("bed").legend() else panic("there are three compounds")
    expect first.cells["True area"] == "100" and first.cells["Past the end"] == "–"

    // Clear of the Gaussian, the share that's left is exp(1 / 72 - 7.95 / 6).
    expect trailing.cells["True area"] == "30" and trailing.cells["Past the end"] == "27.0%"
  })
}

fn is_to_four_digits(shown: Str, exact: F64) -> Bool {
  picture.number(shown).is_near(exact, 0.0005 * exact)
}

test "each line of the legend has the numbers of its row in truth.csv" (setup: Setup)
    with scenarios {
  with_tool(() => {
    setup.run()
    (legend, rows) = (plot_in("bed").legend(), truth_in("bed"))
    expect legend.size == rows.size
    for i, row in rows {
      cells = legend[i].cells
      expect legend[i].badge.label == "{row.id}" and cells["Compound"] == row.name
      expect is_to_four_digits(cells["Apex (s)"], row.apex_time)
      expect is_to_four_digits(cells["Height"], row.height)
      expect is_to_four_digits(cells["True area"], row.true_area)

      lost = if row.true_area == 0.0 { 0.0 } else { 100.0 * row.area_after / row.true_area }
      expect cells["Past the end"] == if lost > 0.05 { "{lost.to_fixed(1)}%" } else { "–" }
    }
  })
}

test "the plot's lines pass through the samples in signal.csv" (setup: Setup) with scenarios {
  with_tool(() => {
    setup.run()
    (plot, samples) = (plot_in("bed"), signal_in("bed"))
    (times, levels) = (plot.time_scale(), plot.level_scale())
    (signal, baseline) = (plot.line("signal"), plot.line("baseline"))
    expect times.pixels_per_unit > 0.0 and levels.pixels_per_unit < 0.0
    expect (signal + baseline).all(spot => plot.margin_of(spot) >= 0.0)

    // The last sample is drawn twice.
    expect signal.size == samples.size + 1 and signal[samples.size] == signal[samples.size - 1]
    for i, sample in samples {
      x = times.pixel(sample.time)
      expect signal[i].is_near(Spot { x, y: levels.pixel(sample.signal) })
      expect picture.y_at(baseline, x).is_near(levels.pixel(sample.baseline), tolerance)
    }

    is_cut_off = truth_in("bed").any(row => row.area_after > 0.0005 * row.true_area)
    expect plot.unrecorded_from() == if is_cut_off { signal[samples.size].x } else { none }
    shown = F64(setup.length) * if is_cut_off { 1.15 } else { 1.0 }
    expect times.pixel(shown).is_near(baseline[baseline.size - 1].x, tolerance)
  })
}

test "a mark is at its row's apex time, and its height above the baseline" (setup: Setup)
    with scenarios {
  with_tool(() => {
    setup.run()
    plot = plot_in("bed")
    (times, levels, legend) = (plot.time_scale(), plot.level_scale(), plot.legend())
    for i, row in truth_in("bed") {
      x = times.pixel(row.apex_time)
      y = picture.y_at(plot.line("baseline"), x) + row.height * levels.pixels_per_unit
      color = legend[i].badge.color
      marks = plot.marks().filter(mark => mark.color == color)
      if marks.is_empty() {
        expect row.apex_time > F64(setup.length) and plot.margin_of(Spot { x, y }) < tolerance
        continue
      }

      [mark] = marks else panic("a peak has one mark")
      expect mark.at.is_near(Spot { x, y }) and plot.margin_of(mark.at) >= 0.0
      expect plot.badges().any(badge => {
        badge.label == "{row.id}"
          and badge.color == color
          and badge.at == mark.leads_to
          and (badge.at.x == mark.at.x or plot.is_along_top(badge.at))
          and plot.margin_of(badge.at) >= 0.0
      })
    }
  })
}

test "a peak's shading has its true area, and reaches up to its mark" with scenarios {
  with_tool(() => {
    expect run_command("mix.csv -o bed --length 120 --rate 2 --drift 8 --seed 7")
      == CommandResult {}
    plot = plot_in("bed")
    unit_area = -plot.time_scale().pixels_per_unit * plot.level_scale().pixels_per_unit
    expect plot.shapes().size == 3
    for i, row in truth_in("bed") {
      (shape, mark) = (plot.shapes()[i], plot.marks()[i])
      expect shape.color == mark.color and shape.corners.has(mark.at)

      // The shading leaves out the end of the tail, where it's too thin to see.
      expect 0.995 * row.true_area < shape.area() / unit_area < 1.0005 * row.true_area
    }
  })
}

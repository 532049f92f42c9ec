// The list of bands of load, which says what's wrong with each one that's marked.
part of view

table BandColumn | heading: ui.TableColumn {
  loads          | ui.TableColumn { title: "Load, kW", width: :fit, align: :right }
  hours          | ui.TableColumn { title: "Hours", width: :fixed(5), align: :right }
  verdict        | ui.TableColumn { title: "Verdict" }
}

const band_headings = BandColumn.all.map(column => column.heading)

fn loads_page(edit app: App, rows: Size) {
  ui.panel("Loads", height: :fill, padding: (1, 0), () => {
    count = app.study.bands.size
    if count == 0 { return ui.text("There are no chillers in service.") }

    app.band_row = ui.table_list("bands", band_headings, count, app.band_row, (row, column) => {
      band = app.study.bands[row]
      mark = chart.mark_for(band.verdict)
      match BandColumn.all[column] {
        :loads => ui.label(kw_range(band.first, band.last), align: :right)
        :hours => ui.label("{app.study.hours.count(hour => band.has(hour.load))}", align: :right)
        :verdict => {
          explanation = explain(app.study.ladder, band, app.plant.loads)
          ui.text("{mark.symbol} {explanation}", style: mark.style())
        }
      }
    })
  })

  if app.study.bands.get(app.band_row) is some(band) {
    ladder_chart(app, rows, app.study.ladder.settle(0, band.first), band)
  }
}

fn explain(ladder: Ladder, band: Band, hourly: [week.Load]) -> Text {
  match band.verdict {
    :steady => "Steady"
    :wasteful(running, better) => {
      waste = survey.waste_in(ladder, band, hourly)
      excess = kw_text(waste.watts)
      "Stage {running} draws {excess} kW more than stage {better}, at {waste.load.with_commas()}"
    }
    // Only a falling load is trapped at or below the stage's step-up point.
    :trapped(running) if running > 1 and band.last <= ladder.step(running - 1).up => {
      "Stage {running} cycles before it steps down"
    }
    :trapped(running) => "Stage {running} cycles, but another stage could hold it"
    :gap => {
      // A typed point can take the plant past this stage.
      above = ladder.stages.partition_point(stage => stage.highest < band.first)
      if above > 1 {
        "Too much for stage {above - 1}, too little for stage {above}"
      } else if ladder.stays_in(1, band.last) {
        "Too little for stage 1, which cycles"
      } else {
        "Too little for any stage"
      }
    }
    :overload => "More than all the machines in service can give"
  }
}

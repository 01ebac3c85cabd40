// Words the plan for the weaver.
import unicode
import ./sett { Sett }
import ./winding { Winding }

// Lists the warp a stripe to a line, with a running total to check the count against.
pub fn winding_list(sett: Sett, warp: Winding) -> Text {
  var rows: List<List<Text>> = [["Yarn", "Wind", "Total"]], total = 0
  for at, run in warp.runs {
    total += run.threads
    whole = sett.stripes[run.stripe]
    note = if at == warp.center {
      "center"
    } else if run.threads < whole.threads {
      "cut from {whole.threads}"
    } else if sett.is_pivot(run.stripe) {
      "pivot"
    } else {
      ""
    }

    rows.push([whole.yarn, "{run.threads}", "{total}", note])
  }

  "Warp: {total} threads, from left to right\n"
    + unicode.format_table(rows, [:left, :right, :right])
}

// Finishing a climb on the dashed line.
part of climb

// Digs the rest of the way to the summit, making for a line that has this column in each row. It
// may be one that no crew could have dug, since a saved line is dashed in whatever its shape.
pub fn Climb.finish_on(edit self, line: [Column]) {
  require line.size == rows
  spec start = old @trail.end().row
  spec taps = old @turns_owed

  // It gets to the summit, and what's been dug stays dug, with every stone where it was.
  claim @trail.is_finished() and @trail.steps[..=start] == old @trail.steps
  claim @rockfall.adds_to(old @rockfall, @ground) and @origin == old @origin

  claim every row in start..top_row {
    is_finishing_step(
      @trail.steps,
      row,
      line[row + 1],
      taps_left(@trail.steps[..=row], start, taps),
    )
  }

  // Once the crew is on a trail that could have been dug, with no tap waiting, it never leaves it.
  claim every dashed: Trail {
    every met in start..rows {
      if dashed.columns() == line
          and @trail.steps[met] == dashed.steps[met]
          and taps_left(@trail.steps[..=met], start, taps) == 0 {
        @trail.steps[met..] == dashed.steps[met..]
      }
    }
  }

  while not @trail.is_finished() {
    invariant @trail.steps.size > start and @trail.steps[..=start] == old @trail.steps
    invariant @turns_owed == taps_left(@trail.steps, start, taps)
    invariant every row in start..@trail.end().row {
      is_finishing_step(
        @trail.steps,
        row,
        line[row + 1],
        taps_left(@trail.steps[..=row], start, taps),
      )
    }

    invariant every met in start..@trail.steps.size {
      if taps_left(@trail.steps[..=met], start, taps) == 0 { @turns_owed == 0 }
    }

    invariant every dashed: Trail {
      every met in start..@trail.steps.size {
        if dashed.columns() == line
            and @trail.steps[met] == dashed.steps[met]
            and taps_left(@trail.steps[..=met], start, taps) == 0 {
          every row in met..@trail.steps.size { @trail.steps[row] == dashed.steps[row] }
        }
      }
    }

    back = @trail.heading().reversed()
    is_line_behind = (line[@trail.steps.size] - @trail.end().column) * back.shift > 0
    if @turns_owed == 0 and is_line_behind and @trail.has_room(back) { @call_turn() }
    @advance()
  }
}

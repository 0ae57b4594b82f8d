// Moves the date: by dragging, from one decision to the next, or through them all in turn.
import icons { Icon }
import time { Date }
import ../chart { across }
import ../history
import ../law/topics { Issue }
import ../reports/reports { first_day, last_day, library }
import ../wording { long_date }
import ./replay

const pause_on_each = 2200ms

pub view Timeline(issue: Issue, edit date: Date) {
  live earlier = history.day_before(issue, @date)
  live later = history.day_after(issue, @date)

  // This is a task because an action would keep to the issue that it began with.
  task play {
    run while replay.is_playing

    if @later is none { @date = first_day }
    loop {
      shown = copy (@later else break)
      @date = shown
      if @later is none { break }
      await sleep(pause_on_each)

      // She may have typed a date of her own meanwhile.
      if @date != shown { break }
    }

    replay.pause()
  }

  fn go_to(day: Date?) {
    replay.pause()
    @date = day else return
  }

  <div class="ruler">
    <input
      type="range"
      aria-label="Move through time"
      aria-valuetext={long_date(@date)}
      min="0"
      max={history.last_month}
      value={history.month_of(@date)}
      on.input={go_to(history.end_of_month(value))}
    />
    for year in 1990..=2025 by 5 {
      <span aria-hidden="true" style.left="{across(Date { year, month: 1, day: 1 })}%">
        "{year}"
      </span>
    }
  </div>
  <div class="controls">
    <div class="buttons">
      <button
        class="ghost icon small"
        aria-label="Earlier decision"
        disabled={@earlier is none}
        on.click={go_to(@earlier)}
      >
        <Icon name={icons.chevron_left}/>
      </button>
      <button class="play small" on.click={replay.toggle()}>
        <Icon name={if replay.is_playing { icons.pause } else { icons.play }}/>
        if replay.is_playing { "Pause" } else if @later is none { "Replay" } else { "Play" }
      </button>
      <button
        class="ghost icon small"
        aria-label="Later decision"
        disabled={@later is none}
        on.click={go_to(@later)}
      >
        <Icon name={icons.chevron_right}/>
      </button>
    </div>
    <p class="news" role="status">
      {history.news(library, issue, @date)}
      if @date > last_day { " The reports end on {long_date(last_day)}." }
    </p>
    if @date < last_day {
      <button class="link latest" on.click={go_to(last_day)}>"Skip to latest"</button>
    }
  </div>
}

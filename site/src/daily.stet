// The logbook's calendar of daily puzzles.
import icons { Icon }
import locale
import time { Date }
import ./play
import ./rules/calendar { longest_streak, progress_of, recent_dates, streak }
import ./rules/night { Night }
import ./today { today }
import ./wording

pub view DailyPuzzles(on.choose: Night) {
  var last = today()
  live kept = play.journal.kept_dates

  task show_today { Window.scroll_into_view("today") }

  // The logbook may be left open past midnight.
  task follow_date {
    loop {
      await sleep(1s)
      @last = today()
    }
  }

  <div class="streaks">
    <dl>
      <div><dt>"Streak"</dt><dd id="streak">"{streak(@kept, @last)}"</dd></div>
      <div><dt>"Longest streak"</dt><dd id="longest-streak">"{longest_streak(@kept)}"</dd></div>
    </dl>
    <p>"Finish a puzzle on its own date to keep that date. Kept dates are gold, with a moon."</p>
  </div>
  <ol class="dates">
    for date in recent_dates(@last) key date.day_number() {
      <li id={if date == @last { "today" } else { none }}>
        <Puzzle
          date={date}
          is_today={date == @last}
          is_kept={@kept.has(date)}
          on.choose={on.choose(value)}
        />
      </li>
    }
  </ol>
}

view Puzzle(date: Date, is_today: Bool, is_kept: Bool, on.choose: Night) {
  live night = Night.on(date)
  live entry = play.journal.entry_for(@night)
  live progress = progress_of(@entry, @night)

  <button
    class="plain date"
    class.kept={is_kept}
    aria-current={if is_today { "date" } else { "false" }}
    on.click={on.choose(@night)}
  >
    <small>{locale.date(date, :month_and_day)}</small>
    <strong>{@night.opening.hidden.text()}</strong>
    match @progress {
      :unplayed => <small>"unplayed"</small>
      :unfinished => <small class="unfinished">"unfinished"</small>
      :finished(first) => <small class="score">{first.map(wording.dives) else "–"}</small>
    }
    if is_kept {
      <Icon name={icons.moon}/><span class="sr-only">"kept"</span>
    }
  </button>
}

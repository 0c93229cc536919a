// The logbook's table of nights.
import fields
import icons { Icon }
import extra/data_table { Query }
import extra/data_table/pagination { Pagination }
import ./play
import ./review { Review }
import ./rules/finish { Finish }
import ./rules/logbook { Scores, dives_so_far, listed_nights, scores_of }
import ./rules/night { Night }
import ./rules/word { capital }
import ./sheets
import ./wording

// Each finished night takes a search, so a row is only worked out when its page is shown.
const nights_a_page = 10

data Listed { code: Text }
Listed is fields.Fields

pub view Nights(on.choose: Night) {
  var reviewed: Finish? = none
  var query = Query { page_size: nights_a_page }
  live listed = listed_nights(play.journal).map(code => Listed { code })
  live columns = [
    data_table.column("code", "Night", sortable: false),
    data_table.column("glimpsed", "Glimpsed", has_data: false),
    data_table.column("attempt", "Try", has_data: false),
    data_table.column("first", "First", has_data: false),
    data_table.column("best", "Best", has_data: false),
    data_table.column("longest", "Longest possible", has_data: false),
  ]
  live table = data_table.table(@listed, it => it.code, @columns, @query, on.query: @query = value)

  if @listed.is_empty() {
    <p class="none">"No nights yet. A night is listed here once she has made a dive."</p>
  } else {
    <data_table.Table table={@table} label="Nights" class="nights">
      view row(index, row) {
        <NightRow
          key={row.id}
          table={@table}
          index={index}
          row={row}
          on.choose={on.choose(value)}
          on.review={@reviewed = value}
        />
      }
    </data_table.Table>
  }
  if @table.page_count > 1 {
    <Pagination
      page={@table.page_number}
      page_count={@table.page_count}
      label="Pages of nights"
      class="pages"
      on.change={@table.show(@query.with_page(value))}
    />
  }
  if @reviewed is some(finish) {
    <StoredReview finish={finish} on.close={@reviewed = none}/>
  }
}

// It opens over the logbook, and has nothing to do with the game that's being played.
view StoredReview(finish: Finish, on.close) {
  <sheets.Frame title={wording.night_name(finish.night)} is_wide={true} on.close={on.close()}>
    <Review id="stored" finish={finish}>
      <button class="primary" on.click={on.close()}>"Back to the logbook"</button>
    </Review>
  </sheets.Frame>
}

// A damaged code may not name a night, and then there's no row.
view NightRow(
  table: data_table.table<Listed>,
  index: Size,
  row: data_table.Row<Listed>,
  on.choose: Night,
  on.review: Finish,
) {
  live named = Night.read(row.id)
  live entry = play.journal.nights.get(row.id)
  live dives = dives_so_far(try @entry, try @named)
  live scores = scores_of(try @entry, try @named)

  if @named is some(night) and night.code() == row.id {
    <data_table.TableRow table={table} index={index} row={row}>
      view cell(_, field) {
        match field {
          "code" => <button
            class="plain row-link"
            aria-label={wording.night_name(night)}
            on.click={on.choose(night)}
          >
            {night.opening.hidden.text()}
          </button>
          "glimpsed" => match night.glimpsed {
            some(letter) => <span class="glimpse">{capital(letter)}</span>
            none => <span class="unlit">"dark"</span>
          }
          "attempt" => if @dives is some(made) {
            <span class="unfinished">"unfinished, {wording.dives(made)}"</span>
          }
          else => if @scores is some(scores) {
            <Score scores={scores} field={field} on.review={on.review(value)}/>
          }
        }
      }
    </data_table.TableRow>
  }
}

view Score(scores: Scores, field: Str, on.review: Finish) {
  match field {
    "first" => match scores.first {
      some(finish) => <GameButton kind="First" finish={finish} on.click={on.review(finish)}/>
      none => <Figure score={none}/>
    }
    "best" => <span>
      match scores.best {
        some(:earned(finish)) => <GameButton
          kind="Best"
          finish={finish}
          on.click={on.review(finish)}
        />
        else => <Figure score={scores.best?.score()}/>
      }
      if scores.is_perfect() {
        " " <span class="perfect"><Icon name={icons.star}/>"perfect"</span>
      }
    </span>
    else => <Figure score={scores.longest}/>
  }
}

view GameButton(kind: Str, finish: Finish, ...button) {
  <button
    class="small figure"
    aria-label="{kind} game of {wording.night_name(finish.night)}: {wording.dives(finish.score())}"
    ...
  >
    "{finish.score()}"
  </button>
}

view Figure(score: Int?) {
  <span class="figure">{wording.score(score)}</span>
}

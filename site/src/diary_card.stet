// The card that shows a tree's diary: its age, who has eaten it, and who has warned it. Each
// giraffe's row has a button that calls it.
import browser
import fields
import icons { Icon }
import extra/data_table
import ./picture/ghosts
import ./rules/diary { Warning }
import ./rules/giraffe { Giraffe }
import ./rules/kin { Kin }
import ./rules/plain { Spot, ticks_per_second }
import ./rules/tree { Tree }
import ./steady { Steady }

const warnings_listed = 3

pub data Row { giraffe: Kin, leaves: Int, cuts: Int, is_coming: Bool }
pub Row is fields.Fields

// `number` is the warning's place in its diary.
pub data Notice { key number: Int, sender: Int, cause: Text, detail: Text }

pub data Pages { tree: Int, age: Text, rows: List<Row>, notices: List<Notice> }

pub fn Pages.of(tree: Tree, herd: [Giraffe]) -> Pages {
  (diary, count) = (tree.diary, tree.diary.warnings.size)
  age = in_words(min(tree.age, tree.lifespan))
  Pages {
    tree: tree.number,
    age: if tree.is_dead() { "This tree has died, {age} old." } else { "This tree is {age} old." },
    rows: Kin.all.map(kin => Row {
      giraffe: kin,
      leaves: diary.leaves.eaten_by(kin),
      cuts: diary.cuts_by(kin),
      is_coming: herd[Int(kin)].call?.tree == tree.place,
    }),
    notices: List.filled_by(
      min(count, warnings_listed),
      k => Notice.of(count - 1 - k, diary.warnings[count - 1 - k], tree),
    ),
  }
}

fn Notice.of(number: Int, warning: Warning, tree: Tree) -> Notice {
  Notice {
    number,
    sender: warning.sender,
    cause: if warning.biter is some(kin) {
      "A tree bitten by {kin.title}"
    } else {
      "A false alarm"
    },
    detail: "{in_words(tree.age - warning.age)} ago, from {bearing(tree.place, warning.source)}",
  }
}

fn in_words(ticks: Int) -> Text {
  (minutes, seconds) = (ticks / ticks_per_second / 60, ticks / ticks_per_second % 60)
  if minutes == 0 { return seconds.with_noun("second", "seconds") }
  if seconds == 0 { return minutes.with_noun("minute", "minutes") }
  "{minutes.with_noun("minute", "minutes")} {seconds.with_noun("second", "seconds")}"
}

const compass: [Str; 8] = [
  "east", "northeast", "north", "northwest", "west", "southwest", "south", "southeast",
]

fn bearing(from: Spot, to: Spot) -> Text {
  (east, north) = (F64(to.x - from.x), F64(to.y - from.y))
  meters = ((east * east + north * north).sqrt() / 100.0).round().to_int_clamped()
  eighths = (north.atan2(east).to_degrees() / 45.0).round().to_int_clamped()
  "{meters} m to the {compass[eighths.floor_mod(8)]}"
}

pub view DiaryCard(pages: Pages, on.close, on.choose: Int, on.call: Kin) {
  var card: HTMLElement? = none
  live columns = [
    data_table.column("giraffe", "Giraffe", sortable: false),
    data_table.column("leaves", "Leaves", sortable: false),
    data_table.column("cuts", "Cuts", sortable: false),
    data_table.actions_column("Call"),
  ]
  live table = data_table.table(pages.rows, row => row.giraffe.name, @columns)

  // Each diary opens at its top.
  task rewind {
    restart on pages.tree

    Window.scroll("diary", 0, 0)
  }

  // The up and down arrows are the wind's, unless the focus is in a card that has to be scrolled.
  fn keep_arrow(event: KeyEvent) {
    if @card is some(box) and box.scroll_height > box.client_height { event.stop_propagation() }
  }

  <aside
    id="diary"
    class="diary leaf"
    aria-label="The tree that you're reading"
    tabindex="0"
    on.mount={@card = element}
    on.keydown.up={keep_arrow(event)}
    on.keydown.down={keep_arrow(event)}
  >
    <h2>"A tree's diary"</h2>
    <button class="close ghost icon small" aria-label="Close the diary" on.click={on.close()}>
      <Icon name={icons.x}/>
    </button>
    <p class="facts"><Steady words={:age}>{pages.age}</Steady></p>
    <data_table.Table table={@table} label="Who has eaten here" cards={false}>
      view cell(row, field) {
        match field {
          "giraffe" => {
            (r, g, b) = ghosts.color_of(row.giraffe)
            <span class="swatch" style.background-color="rgb({r} {g} {b})"></span>
            {row.giraffe.title}
          }
          "leaves" => "{row.leaves.with_commas()}"
          "cuts" => "{row.cuts.with_commas()}"
          else => <CallButton row={row} on.click={on.call(row.giraffe)}/>
        }
      }
    </data_table.Table>
    <h3>"Warnings"</h3>
    if pages.notices.is_empty() { <p class="facts">"No warnings have come."</p> }
    <ol key={pages.tree}>
      for notice in pages.notices {
        <li>
          <button class="plain" on.click={on.choose(notice.sender)}>
            <strong><Steady words={:cause}>{notice.cause}</Steady></strong>
            " "
            <span class="facts"><Steady words={:detail}>{notice.detail}</Steady></span>
          </button>
        </li>
      }
    </ol>
  </aside>
}

// It's never disabled, so it keeps the focus, and the story can say why a call is refused.
view CallButton(row: Row, ...button) {
  <button
    class="call plain"
    class.coming={row.is_coming}
    aria-label="Call {row.giraffe.title}"
    aria-description={if row.is_coming { "Coming" } else { "" }}
    ...
  >
    if row.is_coming { "Coming" } else { "Call" }
  </button>
}

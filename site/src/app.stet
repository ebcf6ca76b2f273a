// The page: the picture, and the words and controls that lie on it.
import icons { Icon }
import widgets/shortcuts
import widgets/tooltips
import ./card { Card }
import ./diary_card { DiaryCard }
import ./heights { Heights }
import ./keys
import ./plain_view { Plain }
import ./play
import ./steady { Steady }
import ./vane { Vane }

view Page() {
  var listener = shortcuts.Listener()

  fn press(event: KeyEvent) {
    wish = @listener.press(event, keys.commands) else return
    if not event.repeat or keys.repeats(wish) { play.ask(wish) }
  }

  <main class="light" on.keydown={press(event)}>
    <Plain/>
    <div class="clearing"></div>
    if play.ruler is some(ruler) { <Heights ruler={ruler}/> }
    <Heading/>
    if play.thoughts is some(thoughts) {
      <Card thoughts={thoughts} on.close={play.ask(:step_back)}/>
    }
    if play.pages is some(pages) {
      <DiaryCard
        pages={pages}
        on.close={play.ask(:step_back)}
        on.choose={play.ask(:read(value))}
        on.call={play.ask(:call(value))}
      />
    }
    if play.has_gpu == false {
      <p class="notice leaf" role="alert">"This page needs WebGPU."</p>
    }
    <footer>
      <Vane/>
      if not play.story_line.is_empty() {
        <p class="telling">
          <Steady words={:story}>
            <span class="story leaf" key={play.story_line}>{play.story_line}</span>
          </Steady>
        </p>
      }
      <Tools/>
    </footer>
    <tooltips.Tooltips/>
  </main>
}

// The styles only show the button in a short window, or while a diary is open. Otherwise there's
// room for the instructions.
view Heading() {
  var is_open = false

  <header class="leaf" class.open={@is_open}>
    <h1>"Browsing Into the Wind"</h1>
    <button class="ghost small" aria-expanded={@is_open} on.click={@is_open = not @is_open}>
      "How to play"
      <Icon name={if @is_open { icons.chevron_up } else { icons.chevron_down }}/>
    </button>
    <p class="instructions">
      "Drag to turn the wind. Tap a tree to tickle it, the grass to plant a grove, or a giraffe to follow it. Hold a tree to read its diary."
    </p>
    <p class="keys">
      "The arrow keys work the wind, or with Shift they move the view. + and − zoom. Then T tickles the tree in the middle, P plants there, and R reads."
    </p>
    <ul class="legend" aria-label="The colors of the leaves">
      <li class="sweet">"sweet"</li>
      <li class="warned">"warned"</li>
      <li class="bitter">"bitter"</li>
    </ul>
  </header>
}

view Tools() {
  <section class="tools leaf" aria-label="Things to do">
    <Tool
      label="Tickle a tree"
      shortcut="T"
      icon={icons.feather}
      on.click={play.ask(:tickle_a_tree)}
    />
    <Tool
      label="Plant a grove"
      shortcut="P"
      icon={icons.sprout}
      on.click={play.ask(:plant_a_grove)}
    />
    <Tool
      label="Follow a giraffe"
      shortcut="G"
      icon={icons.binoculars}
      on.click={play.ask(:follow_the_next)}
    />
    <Tool
      label="Read a tree"
      shortcut="R"
      icon={icons.book_open}
      on.click={play.ask(:read_the_next)}
    />
    <Tool
      label="See the whole plain"
      shortcut="Esc"
      icon={icons.expand}
      disabled={not play.is_close_up}
      on.click={play.ask(:step_back)}
    />
    <Tool
      label="Hurry time along"
      shortcut="H"
      icon={icons.fast_forward}
      aria-pressed={play.is_hurrying}
      on.click={play.ask(:change_pace)}
    />
  </section>
}

view Tool(label: Str, shortcut: Str, icon: icons.Drawing, ...button) {
  <button class="ghost icon" aria-label={label} data-tip={label} data-tip-keys={shortcut} ...>
    <Icon name={icon}/>
  </button>
}

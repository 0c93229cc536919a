// The title, and the buttons that are always at hand.
import icons { Icon }
import ./keyboard { focus_game }
import ./sheets
import ./sound

pub view Header() {
  <header>
    <h1>"Under the Owl"</h1>
    <Tool
      label="Sound"
      icon={if sound.is_on { icons.volume_2 } else { icons.volume_x }}
      aria-pressed={sound.is_on}
      on.click={
        sound.toggle()
        focus_game()
      }
    />
    <Tool label="How to play" icon={icons.circle_question_mark} on.click={sheets.open(:help)}/>
    <Tool label="Logbook" icon={icons.book_open} on.click={sheets.open(:logbook)}/>
    <Tool label="New night" icon={icons.moon_star} on.click={sheets.open(:chooser)}/>
  </header>
}

// A phone has room for the icon alone.
view Tool(label: Str, icon: icons.Drawing, ...button) {
  <button class="ghost" aria-label={label} ...>
    <Icon name={icon}/>
    <span>{label}</span>
  </button>
}

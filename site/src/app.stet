import icons { Icon }
import widgets/shortcuts
import ./state/current
import ./state/keys
import ./state/music
import ./state/saved
import ./state/screen
import ./state/startup
import ./state/winning
import ./state/workshop
import ./views/festive { Crowd, Lights }
import ./views/help { Help }
import ./views/question { Asking }
import ./views/sill { Sill }
import ./views/street { Street }
import ./views/ticket { Ticket }
import ./views/wall { Wall }

view Page() {
  if startup.is_ready { <Shop/> }
}

view Shop() {
  var is_choosing = false
  var shows_help = false
  var listener = shortcuts.Listener()

  task start_at_the_top {
    run while screen.is_on_end
    restart on current.place

    Window.scroll_into_view("fascia")
  }

  <div
    class="shop light"
    on.keydown={if @listener.press(event, keys.commands) is some(shortcut) { keys.run(shortcut) }}
  >
    <header id="fascia" class="fascia">
      <h1>"One Chain for Everything"</h1>
      <button class="ghost" aria-label="Windows" on.click={@is_choosing = true}>
        <Icon name={icons.layout_grid}/>
        <span class="wide-only">"Windows"</span>
      </button>
      <button class="ghost" aria-label="Help" on.click={@shows_help = true}>
        <Icon name={icons.info}/>
        <span class="wide-only">"Help"</span>
      </button>
      <button
        class="ghost"
        aria-label={if music.is_on { "Mute" } else { "Unmute" }}
        on.click={music.toggle()}
      >
        <Icon name={if music.is_on { icons.volume_2 } else { icons.volume_x }}/>
      </button>
    </header>
    <div class="awning"></div>
    <main>
      <div class="frame"><Lights are_on={winning.is_won}/><Wall/><Sill/></div>
      <Ticket/>
    </main>
    // Word gets around, so each window that's done brings one more onlooker.
    <Crowd size={if winning.is_won { min(saved.scores.size + 3, 15) } else { 0 }}/>
    if @shows_help { <Help on.close={@shows_help = false}/> }
    if @is_choosing { <Street on.close={@is_choosing = false}/> }
    if workshop.question is some(question) { <Asking question={question}/> }
  </div>
}

// How to play.
import widgets/dialog { Dialog }
import widgets/shortcuts
import ./commands
import ./session

pub var is_open = false

pub fn open() {
  session.step_away()
  @is_open = true
}

pub view Help() {
  <Dialog class="help" aria-labelledby="help-title" on.close={@is_open = false}>
    <h2 id="help-title" tabindex="-1" autofocus>"How to play"</h2>
    <p>
      "Get the hay across the valley and through the fence before dark. The giant’s cat will bat away whatever it lands on, so give it the empty carts to look at."
    </p>
    <div class="topics">
      <Topic title="One horn">
        "Hold Space, or press the valley, and every wagon halts. Hay rolls on, and is slow to start. Empty carts stop short, and dart off as soon as you let go. Try about half a second of horn, then a second of quiet: hay needs the quiet to get going."
      </Topic>
      <Topic title="One gaze">
        "The cat watches whatever moves most temptingly. Its pupils widen, its tail twitches, and a ring over that wagon fills. It likes speed, and it likes hay best of all."
      </Topic>
      <Topic title="Barns">
        "The cat can’t see into the shade behind a barn, and ignores a wagon that’s standing still. But it loves one that starts up, or bursts out of hiding."
      </Topic>
      <Topic title="The pounce">
        "When a ring is full the cat crouches, and a red circle shows where it will land. That never moves. A cat that catches a cart plays with it, and a green dial shows for how long."
      </Topic>
      <Topic title="The long harvest">
        "A star on Sunday opens new valleys, one after another, and the same number always gives the same ones. You score each bale that’s delivered. The rest are lost, and the harvest ends after the evening that makes that 12. The browser keeps your place and your best score. To race a friend, press “Copy link” and send it, and they’ll begin the same harvest."
      </Topic>
      <Topic title="One try">
        "In the long harvest, R doesn’t start again. Once you set off, giving up, reloading or closing the page loses all of that evening’s bales, and ends the harvest. Between evenings you can leave, or watch the old carter drive the last one."
      </Topic>
    </div>
    <shortcuts.Sheet class="keys" commands={commands.all}/>
    <footer><button class="primary" on.click={@is_open = false}>"Close"</button></footer>
  </Dialog>
}

view Topic(title: Str, children: view()) {
  <section>
    <h3>{title}</h3>
    <p>children()</p>
  </section>
}

// The words that lie over the picture.
import ./census { Census }
import ./world

pub view Captions(counts: Census, dusk: F32) {
  <header class="captions">
    <hgroup>
      <h1>"Starlings Before the Roost"</h1>
      <p class="story">{counts.story(dusk)}</p>
    </hgroup>
    <dl>
      <Count label="flying" birds={counts.flying}/>
      <Count label="roosting" birds={counts.roosting}/>
      <Count label="in a roll" birds={counts.rolling}/>
    </dl>
  </header>
}

pub view Invitation(dusk: F32, is_playing: Bool) {
  if not is_playing and dusk < world.sunset {
    <p class="invitation">"You are the falcon. Point to fly, and press to dive."</p>
  }
}

view Count(label: Str, birds: Int) {
  <div><dt>{label}</dt><dd>{birds.with_commas()}</dd></div>
}

// The card about the mouse that's being followed.
import icons { Icon }
import ../life/portrait { Portrait, Sensitivity }
import ../rules/tolerance { dullest }
import ./dyes

pub view Card(mouse: Portrait, on.close) {
  <aside class="mouse-card" aria-label="The mouse you're following">
    <header>
      <hgroup><h2>{mouse.name}</h2><p>{mouse.standing}</p></hgroup>
      <button class="ghost icon small" aria-label="Stop following" on.click={on.close()}>
        <Icon name={icons.x}/>
      </button>
    </header>
    <p class="doing">{mouse.doing}</p>
    if mouse.job is some(job) {
      <p class="why">
        "Heard {job.heard.with_commas()}, and could bear {job.tolerated.with_commas()}."
      </p>
    }
    for ear in mouse.ears { <Gauge ear={ear}/> }
    <small>
      "Each bar is the ringing that reaches this mouse, and the notch is its tolerance."
    </small>
  </aside>
}

view Gauge(ear: Sensitivity) {
  <div
    class="gauge"
    role="img"
    aria-label="{ear.trade.work}: hears {ear.heard}, and can bear {ear.tolerance}"
    style.color="{dyes.color_of(ear.trade)}"
  >
    {ear.trade.work}
    <span class="track">
      <span class="heard" style.width="{min(ear.heard * 100 / dullest, 100)}%"></span>
      <span class="notch" style.left="{ear.tolerance * 100 / dullest}%"></span>
    </span>
  </div>
}

import ./desk/slips { Slips }
import ./job
import ./scene/landscape { Textures }
import ./scene/scene { Scene }

view Page() {
  <div class="page light">
    <Textures/>
    <header><h1>"A Wall by Mail"</h1></header>
    <main>
      <section class="site">
        <Caption/>
        <div style.height="520px"><Scene house={job.house} sheet={job.sheet}/></div>
      </section>
      <aside><Slips/></aside>
    </main>
  </div>
}

view Caption() {
  items = job.tallies.flatten()

  <div class="caption">
    <h2>{job.house.name}</h2>
    <p class="count">"{items.count(item => item.is_laid)} of {items.size} bricks laid"</p>
  </div>
}

import ./scene/landscape { Textures }
import ./scene/scene { Scene }
import ./wall/sheet { Sheet }
import ./works/catalog { houses }

view Page() {
  <main class="light">
    <Textures/>
    <h1>"A Wall by Mail"</h1>
    <Scene house={houses[0]} sheet={Sheet(houses[0].puzzle)}/>
  </main>
}

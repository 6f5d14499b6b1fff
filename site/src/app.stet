import icons { Icon }
import widgets/dialog
import widgets/toasts
import widgets/tooltips
import ./advice
import ./desk/catalog_pages { CatalogPages }
import ./desk/draft_notes { DraftSlips, Standing }
import ./desk/draft_toolbar { DraftToolbar, Measurements }
import ./desk/drawing_board { DrawingBoard }
import ./desk/easel
import ./desk/help { Help }
import ./desk/hint_note { HintNote }
import ./desk/notices { Notices }
import ./desk/postcard { Postcard }
import ./desk/rules_note { RulesNote }
import ./desk/slips { Slips }
import ./desk/status { Status }
import ./desk/toolbar { Toolbar }
import ./desk/wall_picture { WallPicture }
import ./draft_commands
import ./drafting
import ./job
import ./lost_work
import ./mailbox
import ./scene/landscape { Textures }
import ./wall_commands

// Start over clears a wall or a draft only with the player's consent.
claim before job.start_over() { dialog.confirm returned true }
claim before drafting.start_over() { dialog.confirm returned true }

// So does throwing out a friend's house.
claim before mailbox.throw_out(_) { dialog.confirm returned true }

view Page() {
  <div
    class="page light"
    on.pointerup={easel.note_release(event)}
    on.keydown={
      if drafting.is_open { draft_commands.press(event) } else { wall_commands.press(event) }
    }
  >
    <Textures/>
    // A delivery closes the catalog and the help, which would hide it.
    <Masthead key={mailbox.deliveries}/>
    if drafting.is_open { <Designing/> } else { <Building/> }
    <dialog.ConfirmDialog/>
    <toasts.ToastList/>
    <tooltips.Tooltips/>
  </div>
}

view Building() {
  <main>
    <section class="site">
      <Caption/>
      <WallPicture/>
      <Status/>
      <Toolbar/>
    </section>
    <aside>
      <Notices others={lost_work.at_wall}/>
      if job.is_finished { <Postcard/> }
      <Slips/>
      if advice.shown is some(hint) {
        <HintNote hint={hint}/>
      } else if not job.is_finished {
        <RulesNote/>
      }
    </aside>
  </main>
}

view Designing() {
  <main class="designing">
    <section class="site">
      <div class="caption">
        <h2>"The drawing board"</h2>
        <button class="link" on.click={drafting.close()}>"Back to building"</button>
      </div>
      <DrawingBoard/>
      <DraftToolbar/>
    </section>
    <aside>
      <Notices others={lost_work.at_board}/>
      <Measurements/>
      <Standing/>
      <DraftSlips/>
    </aside>
  </main>
}

view Masthead() {
  var shows_catalog = false
  var shows_help = false

  <header>
    <h1>"A Wall by Mail"</h1>
    <button class="icon" aria-label="Controls" data-tip="Controls" on.click={@shows_help = true}>
      <Icon name={icons.circle_question_mark}/>
    </button>
    <button on.click={@shows_catalog = true}><Icon name={icons.book_open}/>"Catalog"</button>
  </header>
  if @shows_help { <Help on.close={@shows_help = false}/> }
  if @shows_catalog { <CatalogPages on.close={@shows_catalog = false}/> }
}

view Caption() {
  items = job.tallies.flatten()

  <div class="caption">
    <hgroup>
      <h2 dir="auto">{job.house.name}</h2>
      if job.is_from_friend { <p class="sender">"from "<bdi>{job.house.owner}</bdi></p> }
    </hgroup>
    <p class="count">"{items.count(item => item.is_laid)} of {items.size} bricks laid"</p>
  </div>
}

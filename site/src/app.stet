import widgets/dialog
import widgets/tabs
import widgets/toasts
import ./gardener
import ./paint/pen
import ./screens { Screen }
import ./views/crackle { BrowserSpeaker, Speaker }
import ./views/fair { Fair }
import ./views/garden { GardenScreen }
import ./views/guide { Guide }
import ./views/notebook { Notebook }
import ./views/stove
import ./views/stud_book { StudBook }
import ./views/workbench { Workbench }

with Speaker = BrowserSpeaker {}

// Neither the garden nor a saved kernel is thrown away unless the gardener was asked, and said yes.
claim before gardener.start_over() { dialog.confirm returned true }
claim before gardener.pop_saved(_) { dialog.confirm returned true }

// Every question and every save goes the way that ties it to the garden that the gardener saw.
claim never uses dialog.confirm except [gardener.confirm]
claim never uses Storage.set except [gardener.change, stove.set_sound]

// Every picture goes the way that paints it again once the browser restarts its graphics.
claim never uses pen.fresh except [pen.keep_painted]

view Page() {
  <div class="page" on.keydown.escape={gardener.drop_pollen()}>
    <header class="masthead">
      <hgroup>
        <h1>"The Speckled Popcorn Patch"</h1>
        <p class="record">
          if gardener.garden.popped_count == 0 {
            "Breed ornamental popcorn with jumping genes."
          } else {
            "{gardener.garden.popped_count.with_noun("kernel", "kernels")} popped so far."
          }
        </p>
      </hgroup>
      <tabs.Tabs
        id="screens"
        aria-label="Screens"
        items={Screen.all}
        selected={screens.current}
        on.select={screens.show(value)}
      >
        view label(screen) { {screen.title} }
      </tabs.Tabs>
    </header>
    if gardener.is_unreadable {
      <div class="alert warning" role="alert">
        "Your saved garden couldn’t be read, so this is a new one. A later version of this page may have saved it, so try reloading before you plant anything."
      </div>
    }
    if screens.current is :bench | :garden { <Guide/> }
    // Ids and names start again in a new garden, so nothing that was drawn may carry over.
    <main key={gardener.garden.luck}>
      <tabs.Panel id="screens">
        match screens.current {
          :bench => <Workbench/>
          :garden => <GardenScreen/>
          :ribbons => <Fair/>
          :notebook => <Notebook/>
          :stud_book => <StudBook/>
        }
      </tabs.Panel>
    </main>
    <dialog.ConfirmDialog/>
    <toasts.ToastList/>
  </div>
}

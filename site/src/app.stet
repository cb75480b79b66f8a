import widgets/dialog
import widgets/toasts
import widgets/tooltips
import ./baking
import ./diary { Diary }
import ./kitchens_panel { KitchensPanel }
import ./notes { Notes }
import ./recipe_panel { RecipePanel }

view Page() {
  <main>
    <header class="opening">
      <div class="story">
        <h1>"Her Bread Recipe"</h1>
        <p>
          "Ida baked the same loaf every Saturday for forty-six years, in frost and in heatwave. Len has one stained card in her handwriting, and what he can remember."
        </p>
        <p>
          <strong>
            "Help him find one recipe that makes her loaf in both January and August."
          </strong>
        </p>
      </div>
      <Notes/>
    </header>
    <div class="workbench">
      <RecipePanel/>
      <div>
        if baking.is_diary_open { <Diary/> }
        <KitchensPanel/>
      </div>
    </div>
    <dialog.ConfirmDialog/>
    <toasts.ToastList/>
    <tooltips.Tooltips/>
  </main>
}

// A field for a weight. It hands over what was typed at Enter, or when it or the page is left, and
// from then on it shows the weight that the recipe really has.
pub view GramsField(grams: Int, on.settle: Text, ...input) {
  var typed: Text? = none

  fn settle() {
    if @typed.take() is some(text) { on.settle(text) }
  }

  // A field gets no blur when the page is reloaded or closed.
  task settle_on_leaving {
    run while @typed is not none

    await Window.wait_for(["pagehide", "visibilitychange"])
    settle()
  }

  <span class="input">
    <input
      inputmode="numeric"
      value={@typed else "{grams}"}
      on.input={@typed = value}
      on.blur={settle()}
      on.keydown.enter={settle()}
      ...
    />
    <span>"g"</span>
  </span>
}

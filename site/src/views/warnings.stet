// What the answer leaves out. The verdict and the cue sheet both say it.
pub view Warnings(warnings: List<Text>) {
  // A row announces its own mistake, and a name changes with each key that's typed in it.
  for i, warning in warnings key i { <p class="alert warning" aria-live="off">{warning}</p> }
}

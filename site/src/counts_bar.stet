// A bar that shows where a part's pieces are.
import ../../src/counts { Counts }

// The figures are always beside this, so it's hidden from screen readers.
pub view CountsBar(counts: Counts) {
  <div class="counts-bar" aria-hidden="true">
    <span class="place-shelved" title="Shelved" style.flex-grow="{counts.shelved}"></span>
    <span class="place-out" title="Out" style.flex-grow="{counts.out}"></span>
    <span class="place-washing" title="Washing" style.flex-grow="{counts.washing}"></span>
    <span class="place-broken" title="Broken" style.flex-grow="{counts.broken}"></span>
    <span class="place-missing" title="Missing" style.flex-grow="{counts.missing}"></span>
  </div>
}

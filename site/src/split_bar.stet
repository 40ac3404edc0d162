// Draws how a setup divides the remaining explanations.
import ../../share/splits { Split }

pub view SplitBar(split: Split) {
  <div class="split-bar">
    <div class="split-parts" aria-hidden="true">
      <span class="seen" style.flex-grow="{split.if_seen}"></span>
      <span class="unseen" style.flex-grow="{split.if_unseen}"></span>
    </div>
    <p class="split-words">
      <span class="said seen">"{split.if_seen} left if seen"</span>
      <span class="said unseen">"{split.if_unseen} if not"</span>
    </p>
  </div>
}

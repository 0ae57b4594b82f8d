import icons { Icon }
import widgets/dialog

pub view Guide() {
  var is_open = false

  <button class="opener ghost small" on.click={@is_open = true}>
    <Icon name={icons.scale}/>
    "How precedent works here"
  </button>
  if @is_open {
    <dialog.Dialog class="guide" aria-label="How precedent works here" on.close={@is_open = false}>
      // The focus would otherwise go to the button, and scroll a phone past the beginning.
      <h2 tabindex="-1" autofocus>"How precedent works in Aldermere"</h2>
      <dl>
        <dt>"Courts bind downward."</dt>
        <dd>
          "The Supreme Court binds every court. A Court of Appeal binds itself and its own two "
          "tribunals. A tribunal binds nobody. Any other case that stands can only persuade."
        </dd>
        <dt>"Cases fall point by point."</dt>
        <dd>
          "An overruling reaches only the points that it names, and only from its own date. "
          "A case is undermined when none of its points on your issue is left. "
          "A point that has only been doubted still stands."
        </dd>
        <dt>"A fall can spread."</dt>
        <dd>
          "A point that relies on nothing but fallen points falls too, and shows the chain of "
          "citations. One sound support, or a reason of its own, keeps it standing."
        </dd>
        <dt>"Mark what she needs to win."</dt>
        <dd>
          "Press “She needs this” under an answer, and a case supports her only on the points that "
          "you’ve marked. The shortlist says which are covered, and Suggest covers as many as it "
          "can, with binding cases where it can. Marks hide no case, and each issue keeps its own."
        </dd>
        <dt>"The other side stays in view."</dt>
        <dd>
          "No filter or mark changes the count of binding cases against your tenant. For the "
          "strongest against her, a case on a point that she needs comes first, even if it only "
          "persuades. After that, it’s one that binds, then the one from the highest court, then "
          "with the closest facts, and then the latest."
        </dd>
      </dl>
      <footer>
        <small>"Every court and case here is invented. None of it is legal advice."</small>
        <button class="primary" on.click={@is_open = false}>"Got it"</button>
      </footer>
    </dialog.Dialog>
  }
}

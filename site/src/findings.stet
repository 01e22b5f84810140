// The list of faults that would explain the dead keys.
import ./faults { Fault }
import ./layouts { Layout }
import ./wording

pub view Findings(layout: Layout, suspects: List<Fault>) {
  <div class="findings">
    <p class="eyebrow">{suspects.size.with_noun("likely cause", "likely causes")}</p>
    <ul tabindex="0" aria-label="Likely causes">
      for i, fault in suspects key i {
        silenced = layout.keys().count(key => fault.silences(key.at))
        <li>
          <strong>{wording.cause(layout, fault)}</strong> " "
          <small>{silenced.with_noun("key", "keys")}</small>
        </li>
      }
    </ul>
  </div>
}

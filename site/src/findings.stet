// The list of faults that would explain the dead keys.
import ./faults { Fault }
import ./layouts { Layout }
import ./wording

pub view Findings(layout: Layout, suspects: List<Fault>) {
  <div class="findings">
    <p class="eyebrow">{suspects.size.with_noun("likely cause", "likely causes")}</p>
    <ul tabindex="0" aria-label="Likely causes">
      for i, fault in suspects key i {
        <li>
          <strong>{wording.fault_name(layout, fault)}</strong> " "
          <small>{wording.keys_silenced(layout, fault)}</small>
        </li>
      }
    </ul>
  </div>
}

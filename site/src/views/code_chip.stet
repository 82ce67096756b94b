import ../rules/codebook { CodeId }
import ../state/desk

// For `--hue`, from which the style sheets mix a code's colors.
pub fn hue_of(id: CodeId) -> Int { desk.codebook.color(id).hue }

pub view CodeChip(id: CodeId, children: view()) {
  code = desk.codebook.codes.get(id) else return

  <span class="code-chip" style.--hue={hue_of(id)}>{code.name} children()</span>
}

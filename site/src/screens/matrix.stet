// The table of confusions, with a box round each group that she kept apart.
import ../rules/confusions { Confusions }
import ../rules/dial { Setting }
import ../rules/groups { Group }

pub view Matrix(table: Confusions, groups: [Group]) {
  <figure class="matrix">
    <p class="axis called" aria-hidden="true">"You called"</p>
    <p class="axis cut" aria-hidden="true">"The slicer cut"</p>
    <table aria-label="Table of confusions">
      <thead>
        <tr>
          <td></td>
          for called in 1..=table.size {
            <th scope="col" aria-label="Called {called}">"{called}"</th>
          }
        </tr>
      </thead>
      <tbody>
        for cut in 1..=table.size {
          <tr>
            <th scope="row" aria-label="Cut {cut}">"{cut}"</th>
            for called in 1..=table.size {
              corner_of = groups.first_where(group => group.first == cut and group.first == called)
              <Cell
                cut={cut}
                called={called}
                count={table.cell(cut, called)}
                corner_of={corner_of}
              />
            }
          </tr>
        }
      </tbody>
    </table>
    <figcaption>
      <span><i class="swatch right"></i>"Right"</span>
      <span><i class="swatch"></i>"Mixed up"</span>
      <span><i class="swatch outline"></i>"Kept apart as one"</span>
    </figcaption>
  </figure>
}

// A group's box hangs from the cell at its top left corner.
view Cell(cut: Setting, called: Setting, count: Size, corner_of: Group?) {
  <td class.diagonal={cut == called}>
    if count > 0 {
      <span
        class="count count-{count}"
        data-tip="You called setting {cut} “{called}” {count.with_noun("time", "times")}"
      >
        "{count}"
      </span>
    }
    if corner_of is some(group) {
      percent = 100 * (group.last - group.first + 1)
      <span class="box" style.width="{percent}%" style.height="{percent}%"></span>
    }
  </td>
}

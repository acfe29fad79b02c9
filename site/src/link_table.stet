// All the links of a quantity, newest first.
import extra/data_table { DataTable, column }
import ../../src/entry { Link }
import ./addresses { link_address }
import ./link_parts { StatusBadge }
import ./notation { EquationView }

pub view LinkTable(quantity: Text, links: List<Link>) {
  live columns = [
    column("number", "Link", numeric: false),
    column("equation.left.paper", "Says", also_shows: ["equation.right.paper"]),
    column("status", "Status", filter: true),
    column("note", "How it was checked", sortable: false, cell_class: "wrap", also_shows: [
      "author",
    ]),
  ]
  live table = data_table.table(links, link => "{link.number}", @columns, default_sort: "-number")

  <DataTable table={@table} label="Links">
    view cell(link, field) {
      match field {
        "number" => <a class="row-link" href={link_address(quantity, link.number)}>
          "Link {link.number}"
        </a>
        "status" => <StatusBadge status={link.status}/>
        "note" => <div>
          <p class="excerpt">{link.note}</p><small class="byline">{link.author}</small>
        </div>
        else => <EquationView equation={link.equation}/>
      }
    }
  </DataTable>
}

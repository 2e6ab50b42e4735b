// The table of every project.
import extra/data_table { DataTable, FilterOption }
import ../../share/sectors { Sector }
import ../../src/account
import ../../src/projects
import ./layout { Shell }
import ./ticks { Tags }

view ProjectsScreen() at "/projects" in Shell {
  live me = await Server.account.me()
  live list = await Server.projects.list()
  live sector_options = Sector.all.map(it => FilterOption { value: it.name, label: it.label })
  live columns = [
    data_table.column("name", "Project", cell_class: "wrap"),
    data_table.column("country", "Country", filter: true),
    data_table.column("sector", "Sector", options: @sector_options),
    data_table.column("finished_in", "Finished"),
    data_table.column("circumstances", "Circumstances", sortable: false, cell_class: "wrap"),
  ]
  live table = data_table.table(@list, project => project.id, @columns, default_sort: "name")

  <title>"Projects"</title>
  <header>
    <hgroup>
      <h1>"Projects"</h1><p>"The finished projects that lessons draw their evidence from."</p>
    </hgroup>
    if @me.may_evaluate {
      <a class="button primary" href="/projects/new">"Record a project"</a>
    }
  </header>
  <DataTable table={@table} label="Projects" empty="No project has been recorded yet.">
    view cell(project, field) {
      match field {
        "name" => <a class="row-link" href="/projects/{project.id}">{project.name}</a>
        "country" => "{project.country}"
        "sector" => "{project.sector.label}"
        "finished_in" => "{project.finished_in}"
        else => <Tags names={project.circumstances}/>
      }
    }
  </DataTable>
}

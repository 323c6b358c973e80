// The bar across the top of the page.
import icons { Icon }
import ../state/document
import ../state/pen { Tool }
import ../state/printing

pub view Toolbar() {
  <header class="toolbar">
    <h1>"Sketch a Weather Map"</h1>
    <div class="tools" role="group" aria-label="Tools">
      for tool in Tool.all {
        <button
          class="plain"
          aria-label={tool.label}
          data-tip={tool.title}
          data-tip-keys={tool.shortcut.upper_ascii()}
          aria-pressed={pen.tool == tool}
          on.click={pen.choose(tool)}
        >
          <ToolIcon tool={tool}/>
          <span>{tool.label}</span>
        </button>
      }
    </div>
    <div class="actions">
      <button
        class="ghost icon"
        aria-label="Undo"
        data-tip="Undo"
        disabled={not document.can_undo}
        on.click={document.undo_step()}
      >
        <Icon name={icons.undo_2}/>
      </button>
      <button
        class="ghost icon"
        aria-label="Redo"
        data-tip="Redo"
        disabled={not document.can_redo}
        on.click={document.redo_step()}
      >
        <Icon name={icons.redo_2}/>
      </button>
      <button class="primary" on.click={printing.print()}>
        <Icon name={icons.printer}/>"Print"
      </button>
    </div>
  </header>
}

view ToolIcon(tool: Tool) {
  match tool {
    :move => <Icon name={icons.mouse_pointer_2}/>
    :balloon => <Icon name={icons.balloon}/>
    :land => <Icon name={icons.mountain}/>
    :town => <Icon name={icons.house}/>
    :low => <b class="letter low" aria-hidden="true">"L"</b>
    :high => <b class="letter high" aria-hidden="true">"H"</b>
    :front => {
      <svg class="front" viewBox="0 0 26 20" aria-hidden="true">
        <path class="high" d="M0 13h2l4.5-9 4.5 9h2v2.5H0z"/>
        <path class="low" d="M13 13h1.5v-2a5 5 0 0 1 10 0v2H26v2.5H13z"/>
      </svg>
    }
  }
}

// A small picture of the stroke that a tool wants, which draws itself.
import ../state/pen { Tool }

table stroke(tool: Tool) -> Str? {
  :low or :high => "M128 14C84 4 62 28 68 50c7 26 70 30 96 8 20-18 2-46-46-41"
  :front        => "M22 74C70 72 96 54 120 36c30-2 66 10 98 34"
  :land         => "M60 48c-6-26 28-38 50-28 20-14 70-10 72 14 2 20-26 18-36 32-14 14-80 8-86-18Z"
  else          => none
}

pub view Demo(tool: Tool) {
  if stroke(tool) is some(path) {
    <svg class="demo demo-{tool.name}" key={tool} viewBox="0 0 240 88" aria-hidden="true">
      <path d={path} pathLength="1"/>
      if tool == :low { <text x="120" y="55">"L"</text> }
      if tool == :high { <text x="120" y="55">"H"</text> }
      if tool == :front { <text x="120" y="30">"L"</text> }
    </svg>
  }
}

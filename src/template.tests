import ./design_file

test "a sheet has its outline, its place, a bar, and a mark for each nail" {
  design = design_file.read_design("""
    line row 3 from 0,0 to 100,0
    thread red #cc2233
      join row[0] to row[2]
    """)
  template = Template(design.board, plan.make_plan(design), Grid.around(design.board, :letter))
  expect template.draw(Tile { row: 0, column: 0 }) == """
    <svg xmlns="http://www.w3.org/2000/svg" width="215.9mm" height="279.4mm" viewBox="0 0 215.9 279.4">
    <rect width="215.9" height="279.4" fill="#ffffff"/>
    <g fill="#000000" font-family="sans-serif" font-size="2.5">
    <text x="20" y="8.6">sheet 1 of 1, row 1, column 1</text>
    <rect x="20" y="271.2" width="100" height="1"/>
    <text x="122" y="272.6">100 mm</text>
    </g>
    <rect x="20" y="20" width="175.9" height="239.4" fill="none" stroke="#000000" stroke-width="0.1"/>
    <g fill="none" stroke="#000000" stroke-width="0.2">
    <path d="M 57.25 139 L 58.65 140.4 M 57.25 140.4 L 58.65 139"/>
    <circle cx="107.95" cy="139.7" r="0.7"/>
    <path d="M 157.25 139 L 158.65 140.4 M 157.25 140.4 L 158.65 139"/>
    </g>
    </svg>

    """
}

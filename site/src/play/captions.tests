import ../rules/fixtures { slab_on }
import ../rules/jets { Jet }
import ../rules/puddle { Outlet }

test "a jet's distance doesn't count the slab that was stepped on" {
  jet = Jet { outlet: Outlet { route: [7, 8, 9], side: :east, spot: :east }, drops: 9 }
  expect caption(:squirted(jet)) == "That came up 2 slabs along the puddle."
}

test "a slide says how much sand went under, and how much is still needed" {
  before = slab_on(".## ### ##.")
  expect about_slide(before, slab_on("### ### ##."))
    == "You packed 10 grains under it. It needs 8 more to sit firm."
  expect about_slide(before, slab_on("### ### ###"))
    == "You packed 20 grains under it, and it sits firm."
}

/* The drawings sit on paper, so their colours are the same in the dark. */
.art { stroke-linecap: round; stroke-linejoin: round; --edge: #33312b }
.halo { fill: var(--halo, none); opacity: .5 }
.main { fill: var(--main); stroke: var(--edge); stroke-width: 1.3 }
.trim { fill: none; stroke: var(--trim, var(--edge)); stroke-width: 1.1 }
.drip { fill: none; stroke: var(--main); stroke-width: 2.4 }
.halo, .main { transition: fill .3s }

[data-shape=horn], [data-shape=stump] { --main: #ecd9a8; --trim: #8d7440 }
[data-shape=ear] { --main: #b7c79c }
[data-shape=scales] { --main: #6fae8f; --edge: #22513f }
[data-shape=spines] { --main: #4f9478; --edge: #1c4334 }
[data-shape=armour] { --main: #93a7bd; --edge: #2c3c50 }
[data-shape=shackle] { --main: #6c7887; --edge: #222a35 }
[data-shape=pendant] { --main: #d9a833; --edge: #513c12 }
[data-shape=bandage] { --main: #fffaf0; --trim: #a69c86 }
[data-shape=note] { --main: #ffe16b; --edge: #7a6208 }

[data-course] { --trim: none }

[data-course=cut][data-stage=first] { --main: #d3172b; --edge: #860b19; --halo: #f2868a }
[data-course=cut][data-stage=second] { --main: #7f1424; --edge: #4d0a15; --halo: #d98790 }
[data-course=cut][data-stage=third] { --main: #5b3a26; --edge: #35200f; --trim: #35200f; --halo: #dcb79c }
[data-course=cut][data-stage=last] { --main: #f1cfc8; --edge: #bd8a84; --trim: #bd8a84 }

[data-course=burn][data-stage=first] { --main: #e2452a; --edge: #35201a; --trim: #35201a; --halo: #8b7468 }
[data-course=burn][data-stage=second] { --main: #e8765a; --edge: #a53a24; --trim: #fff3cf; --halo: #f0a58f }
[data-course=burn][data-stage=third] { --main: #d9a284; --edge: #7e5238; --trim: #7e5238 }
[data-course=burn][data-stage=last] { --main: #f1cfc8; --edge: #bd8a84 }

[data-course=bruise] { --edge: none }
[data-course=bruise] .main { opacity: .8 }
[data-course=bruise][data-stage=first] { --main: #cf5563; --halo: #eba1a1 }
[data-course=bruise][data-stage=second] { --main: #57327f; --halo: #9c7bbb }
[data-course=bruise][data-stage=third] { --main: #9c9a3f; --halo: #e0d062 }
[data-course=bruise][data-stage=last] { --main: #b9b49a }

[data-course=mud][data-stage=first] { --main: #43301c; --edge: #2a1c0d }
[data-course=mud][data-stage=second] { --main: #73542f; --edge: #4d3618 }
[data-course=mud][data-stage=third] { --main: #b0916a; --edge: #7a5e3a; --trim: #634a2b }
[data-course=mud][data-stage=last] { --main: #d2c2a2; --edge: #ab9872; --trim: #ab9872 }

.swatch {
  flex: none;
  width: var(--swatch, 2rem);
  height: var(--swatch, 2rem);
  border-radius: 6px;
  background: #eeefe2;
}

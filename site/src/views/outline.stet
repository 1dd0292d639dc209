// The bare creature. Each path is one half of it, and is drawn again in a mirror.
import ../rules/spots { Side }

const body = """
  M-.4 92C22 92 44 100 62 116C84 114 108 124 115 152C118 164 118 174 117 182C128 200 132 222 131 242
  C146 262 148 296 141 330C150 342 154 358 151 374L148 394C147 400 140 400 140 394L139 380L136 402
  C135 408 127 408 127 401L127 381L122 398C120 403 113 401 114 395L116 368C112 372 108 378 103 377
  C99 375 102 368 105 360C108 348 112 340 115 332C104 308 96 280 98 254C88 238 80 220 76 200
  C74 222 66 240 64 258C68 276 70 294 68 308C84 336 88 376 78 410C88 436 84 468 72 498
  C76 510 92 518 96 530C98 538 90 541 84 538C82 543 70 543 67 538C63 543 52 543 49 538
  C40 541 30 538 32 526C33 516 38 508 38 498C28 470 26 440 30 414C18 392 10 364 8 346
  C6 343 3 342 -.4 342
  """
const head = "M-.4 38C20 38 33 48 35 68C36 78 41 88 42 102C43 122 26 141 -.4 142"
const skull = "M-.4 38C20 38 33 48 35 68C36 78 41 88 41 100C30 106 16 104 -.4 110"
const ear = "M34 70C42 62 50 68 47 78C45 86 41 90 38 88"
const tail = "M-.4 464C8 452 13 436 5 420C7 390 16 350 17 312C14 304 6 300 -.4 300"

const front_lines = """
  M8 166C24 152 48 142 66 140M66 140C70 160 80 174 100 180M4 176V204C14 222 54 222 72 200
  M0 228V250M14 238Q26 242 36 236M8 300C30 300 48 288 54 268M66 310C48 316 24 328 10 340
  M102 252Q114 258 126 246M42 402Q54 396 68 402M44 428Q54 434 66 426M50 536L52 526M67 536L66 524
  M83 536L79 524
  """
const back_lines = """
  M0 140V300M20 142C18 170 26 200 50 206C62 200 70 186 72 168M68 130C74 152 86 170 104 176
  M70 216C52 236 30 262 20 296M18 344C34 352 58 348 72 334M106 244Q116 236 126 244
  M40 412Q54 420 70 412M40 466Q46 486 54 476Q64 488 72 466M50 496L48 522M62 496L64 522
  """

const face_lines =
  "M3 78C10 70 22 66 31 73M5 82C6 90 13 94 12 100C8 104 4 101 0 104M0 119C10 119 22 118 29 111"

const eye = "M11 81Q18 76 26 79Q20 87 11 81Z"
const tusk = "M15 119Q16 108 22 103Q24 110 23 117Z"

pub view Outline(side: Side) {
  <g class="outline">
    <Mirrored><path class="skin" d={body}/></Mirrored>
    <Mirrored>
      <path class="skin" d={ear}/>
      match side {
        :front => <Front/>
        :back => <Back/>
      }
    </Mirrored>
  </g>
}

view Front() {
  <path class="muscle" d={front_lines}/>
  <path class="skin" d={head}/>
  <path class="feature" d={face_lines}/>
  <path class="eye" d={eye}/>
  <path class="tusk" d={tusk}/>
}

view Back() {
  <path class="muscle" d={back_lines}/>
  <path class="skin" d={skull}/>
  <path class="skin" d={tail}/>
}

view Mirrored(children: view()) {
  <g>children()</g>
  <g transform="scale(-1 1)">children()</g>
}

{
  "seed":7,
  "pots_opened":6,
  "shelf":["lamp_black","bog_oak","midnight","raven"],
  "jars":[null,null,null],
  "tray":[null,null,null,null,null,null,null,null],
  "bottles":[{"dyes":{"yellow":0,"orange":0,"crimson":0,"violet":0,"blue":6250,"green":0,"soot":0},"water":0},{"dyes":{"yellow":0,"orange":0,"crimson":0,"violet":0,"blue":0,"green":0,"soot":0},"water":0},{"dyes":{"yellow":0,"orange":0,"crimson":0,"violet":0,"blue":0,"green":0,"soot":0},"water":0}],
  "spotted":{"yellow":5500,"orange":8500,"crimson":12000,"violet":0,"blue":10000,"green":0,"soot":4000},
  "waste":{"yellow":5500,"orange":8500,"crimson":12000,"violet":0,"blue":3750,"green":0,"soot":4000},
  "last_discard":{"strip":[2,{"solvent":"spirit","grains":[{"dye":"blue","lean":-97,"height":13127000,"amount":100},{"dye":"blue","lean":0,"height":14000000,"amount":100},{"dye":"blue","lean":97,"height":14873000,"amount":50}],"front":9245200,"gaps":[]}]},
  "orders":[{"number":0},{"number":1},{"number":2}],
  "next_order":3,
  "book":[],
  "coins":0,
  "spent":0,
  "upgrades_bought":0,
  "trials":[["lamp_black","water"],["walnut","spirit"]]
}

{
  "seed":7,
  "pots_opened":36,
  "shelf":["midnight","raven","sepia","bog_oak"],
  "jars":[null,null,null,{"ink":"walnut","solvent":"spirit","grains":[{"dye":"crimson","lean":133,"height":66116960},{"dye":"crimson","lean":144,"height":66432000},{"dye":"crimson","lean":157,"height":66800720},{"dye":"crimson","lean":173,"height":67254800},{"dye":"crimson","lean":196,"height":67907760}],"front":74000000,"gaps":[{"low":0,"high":66},{"low":68,"high":100}]}],
  "tray":[{"span":{"low":68,"high":100},"grains":[{"dye":"crimson","lean":239,"height":69023600}]},null,null,null,null,null,null,null],
  "bottles":[{"dyes":{"yellow":0,"orange":0,"crimson":0,"violet":0,"blue":0,"green":0,"soot":0},"water":0},{"dyes":{"yellow":0,"orange":8500,"crimson":5400,"violet":0,"blue":3500,"green":0,"soot":2000},"water":2000},{"dyes":{"yellow":0,"orange":0,"crimson":0,"violet":0,"blue":0,"green":0,"soot":0},"water":0}],
  "spotted":{"yellow":102000,"orange":89500,"crimson":135500,"violet":74500,"blue":104000,"green":62500,"soot":72000},
  "waste":{"yellow":94500,"orange":81000,"crimson":122500,"violet":74500,"blue":93000,"green":62500,"soot":70000},
  "orders":[{"number":6},{"number":4},{"number":7}],
  "next_order":8,
  "book":[{"order":{"number":0},"bottle":{"dyes":{"yellow":0,"orange":0,"crimson":0,"violet":0,"blue":4000,"green":0,"soot":0},"water":0},"paid":12},{"order":{"number":1},"bottle":{"dyes":{"yellow":4000,"orange":0,"crimson":0,"violet":0,"blue":0,"green":0,"soot":0},"water":0},"paid":12},{"order":{"number":2},"bottle":{"dyes":{"yellow":0,"orange":0,"crimson":4000,"violet":0,"blue":0,"green":0,"soot":0},"water":0},"paid":12},{"order":{"number":3},"bottle":{"dyes":{"yellow":3500,"orange":0,"crimson":0,"violet":0,"blue":3500,"green":0,"soot":0},"water":0},"paid":18},{"order":{"number":5},"bottle":{"dyes":{"yellow":0,"orange":0,"crimson":3000,"violet":0,"blue":0,"green":0,"soot":0},"water":6000},"paid":18}],
  "coins":32,
  "spent":40,
  "upgrades_bought":1,
  "trials":[["lamp_black","water"],["walnut","spirit"],["midnight","water"],["bog_oak","water"],["walnut","water"],["raven","water"],["sepia","water"]]
}

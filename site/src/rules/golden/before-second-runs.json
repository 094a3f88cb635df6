{
  "seed":7,
  "pots_opened":6,
  "shelf":["lamp_black","bog_oak","midnight","raven"],
  "jars":[{"ink":"lamp_black","solvent":"water","grains":[{"dye":"crimson","lean":-239,"height":34043065},{"dye":"crimson","lean":-196,"height":35022576},{"dye":"crimson","lean":-173,"height":35542198},{"dye":"crimson","lean":-157,"height":35889453},{"dye":"crimson","lean":-144,"height":36200328},{"dye":"crimson","lean":-133,"height":36384123},{"dye":"crimson","lean":-123,"height":36622591},{"dye":"crimson","lean":-115,"height":36816563},{"dye":"crimson","lean":-107,"height":37002713},{"dye":"crimson","lean":-100,"height":37104204},{"dye":"crimson","lean":-93,"height":37250690},{"dye":"crimson","lean":-87,"height":37393708},{"dye":"crimson","lean":-81,"height":37537581},{"dye":"crimson","lean":-75,"height":37678686},{"dye":"crimson","lean":-70,"height":37773742},{"dye":"crimson","lean":-65,"height":37847240},{"dye":"crimson","lean":-60,"height":37939040},{"dye":"crimson","lean":-55,"height":38056690},{"dye":"crimson","lean":-50,"height":38174349},{"dye":"crimson","lean":-45,"height":38294012},{"dye":"crimson","lean":-41,"height":38387555},{"dye":"crimson","lean":-36,"height":38489102},{"dye":"crimson","lean":-32,"height":38548556},{"dye":"crimson","lean":-27,"height":38620049},{"dye":"crimson","lean":-23,"height":38711854},{"dye":"crimson","lean":-19,"height":38805421},{"dye":"crimson","lean":-15,"height":38898868},{"dye":"crimson","lean":-10,"height":39015993},{"dye":"crimson","lean":-6,"height":39110042},{"dye":"crimson","lean":-2,"height":39198384},{"dye":"crimson","lean":2,"height":39227107},{"dye":"crimson","lean":6,"height":39286091},{"dye":"crimson","lean":10,"height":39353528},{"dye":"crimson","lean":15,"height":39469939},{"dye":"crimson","lean":19,"height":39562749},{"dye":"crimson","lean":23,"height":39655647},{"dye":"crimson","lean":27,"height":39749843},{"dye":"crimson","lean":32,"height":39865594},{"dye":"crimson","lean":36,"height":39925330},{"dye":"crimson","lean":41,"height":39995436},{"dye":"crimson","lean":45,"height":40056092},{"dye":"crimson","lean":50,"height":40173434},{"dye":"crimson","lean":55,"height":40288763},{"dye":"crimson","lean":60,"height":40404201},{"dye":"crimson","lean":65,"height":40518676},{"dye":"crimson","lean":70,"height":40608388},{"dye":"crimson","lean":75,"height":40679032},{"dye":"crimson","lean":81,"height":40770403},{"dye":"crimson","lean":87,"height":40909615},{"dye":"crimson","lean":93,"height":41047881},{"dye":"crimson","lean":100,"height":41209086},{"dye":"crimson","lean":107,"height":41324066},{"dye":"crimson","lean":115,"height":41434838},{"dye":"crimson","lean":123,"height":41615034},{"dye":"crimson","lean":133,"height":41842524},{"dye":"crimson","lean":144,"height":42032773},{"dye":"crimson","lean":157,"height":42261816},{"dye":"crimson","lean":173,"height":42616247},{"dye":"crimson","lean":196,"height":43011979},{"dye":"crimson","lean":239,"height":43843775},{"dye":"soot","lean":-196,"height":12926405},{"dye":"soot","lean":-144,"height":13415919},{"dye":"soot","lean":-115,"height":13687681},{"dye":"soot","lean":-93,"height":13892836},{"dye":"soot","lean":-75,"height":14062895},{"dye":"soot","lean":-60,"height":14201694},{"dye":"soot","lean":-45,"height":14343364},{"dye":"soot","lean":-32,"height":14466124},{"dye":"soot","lean":-19,"height":14585767},{"dye":"soot","lean":-6,"height":14708424},{"dye":"soot","lean":6,"height":14820953},{"dye":"soot","lean":19,"height":14940368},{"dye":"soot","lean":32,"height":15062982},{"dye":"soot","lean":45,"height":15182215},{"dye":"soot","lean":60,"height":15323677},{"dye":"soot","lean":75,"height":15465093},{"dye":"soot","lean":93,"height":15631183},{"dye":"soot","lean":115,"height":15838453},{"dye":"soot","lean":144,"height":16108001},{"dye":"soot","lean":196,"height":16589596}],"front":90240000,"gaps":[{"low":49,"high":100}]},{"ink":"walnut","solvent":"spirit","grains":[{"dye":"blue","lean":-219,"height":29753595},{"dye":"blue","lean":-172,"height":30661321},{"dye":"blue","lean":-147,"height":31183868},{"dye":"blue","lean":-128,"height":31491127},{"dye":"blue","lean":-113,"height":31803207},{"dye":"blue","lean":-100,"height":32070307},{"dye":"blue","lean":-89,"height":32280517},{"dye":"blue","lean":-79,"height":32404941},{"dye":"blue","lean":-69,"height":32611512},{"dye":"blue","lean":-61,"height":32775714},{"dye":"blue","lean":-52,"height":32960143},{"dye":"blue","lean":-44,"height":33125150},{"dye":"blue","lean":-36,"height":33224563},{"dye":"blue","lean":-29,"height":33324550},{"dye":"blue","lean":-22,"height":33466598},{"dye":"blue","lean":-14,"height":33629215},{"dye":"blue","lean":-7,"height":33771835},{"dye":"blue","lean":0,"height":33905600},{"dye":"blue","lean":7,"height":34020662},{"dye":"blue","lean":14,"height":34099164},{"dye":"blue","lean":22,"height":34226505},{"dye":"blue","lean":29,"height":34367421},{"dye":"blue","lean":36,"height":34510155},{"dye":"blue","lean":44,"height":34671039},{"dye":"blue","lean":52,"height":34833306},{"dye":"blue","lean":61,"height":34941164},{"dye":"blue","lean":69,"height":35050479},{"dye":"blue","lean":79,"height":35251907},{"dye":"blue","lean":89,"height":35452304},{"dye":"blue","lean":100,"height":35673032},{"dye":"blue","lean":113,"height":35822175},{"dye":"blue","lean":128,"height":36098798},{"dye":"blue","lean":147,"height":36477202},{"dye":"blue","lean":172,"height":36832734},{"dye":"blue","lean":219,"height":37610491}],"front":90280000,"gaps":[{"low":10,"high":20},{"low":45,"high":100}]},null],
  "tray":[{"span":{"low":10,"high":20},"grains":[{"dye":"soot","lean":-196,"height":13620688},{"dye":"soot","lean":-144,"height":14130151},{"dye":"soot","lean":-115,"height":14410772},{"dye":"soot","lean":-93,"height":14628511},{"dye":"soot","lean":-75,"height":14798985},{"dye":"soot","lean":-60,"height":14947292},{"dye":"soot","lean":-45,"height":15095683},{"dye":"soot","lean":-32,"height":15223856},{"dye":"soot","lean":-19,"height":15344257},{"dye":"soot","lean":-6,"height":15472624},{"dye":"soot","lean":6,"height":15589613},{"dye":"soot","lean":19,"height":15708976},{"dye":"soot","lean":32,"height":15837199},{"dye":"soot","lean":45,"height":15965411},{"dye":"soot","lean":60,"height":16113413},{"dye":"soot","lean":75,"height":16251573},{"dye":"soot","lean":93,"height":16428895},{"dye":"soot","lean":115,"height":16640309},{"dye":"soot","lean":144,"height":16920782},{"dye":"soot","lean":196,"height":17421003}]},null,null,null,null,null,null,null],
  "bottles":[{"dyes":{"yellow":5500,"orange":0,"crimson":0,"violet":0,"blue":6500,"green":0,"soot":0},"water":2000},{"dyes":{"yellow":0,"orange":0,"crimson":0,"violet":0,"blue":0,"green":0,"soot":0},"water":0},{"dyes":{"yellow":0,"orange":0,"crimson":0,"violet":0,"blue":0,"green":0,"soot":0},"water":0}],
  "spotted":{"yellow":5500,"orange":8500,"crimson":12000,"violet":0,"blue":10000,"green":0,"soot":4000},
  "waste":{"yellow":0,"orange":8500,"crimson":6000,"violet":0,"blue":0,"green":0,"soot":0},
  "orders":[{"number":0},{"number":1},{"number":2}],
  "next_order":3,
  "book":[],
  "coins":0,
  "spent":0,
  "upgrades_bought":0,
  "trials":[["lamp_black","water"],["walnut","spirit"]]
}

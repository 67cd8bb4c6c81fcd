# Shanghai to Nanjing, past one charger at Wuxi. Energy is in kWh.
battery: 0..280 = 260
var at: {shanghai, wuxi, nanjing} = shanghai
var tries: 0..2 = 0

action drive when at == shanghai {
  70%: use 100, at = wuxi
  30%: use 130, at = wuxi
}

action plug_in when at == wuxi and tries < 2 and battery < 280 {
  60%: charge 280
  40%: use 5, tries = tries + 1  # The charger is busy.
}

action drive when at == wuxi {
  80%: use 120, at = nanjing
  20%: use 150, at = nanjing
}

arrived when at == nanjing

policy top_up {
  forbid drive when at == wuxi and battery < 150 and tries < 2
}

claim "Drivers can be left to choose": stranded <= 1%
claim "Topping up is enough" under top_up: safe >= 99%

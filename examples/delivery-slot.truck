# Shanghai to Nanjing, past one charger at Wuxi. Energy is in kWh, and time is in minutes.
battery: 0..280 = 260
var at: {shanghai, wuxi, nanjing} = shanghai
var tries: 0..2 = 0

action drive when at == shanghai {
  70%: use 100, spend 100, at = wuxi
  30%: use 130, spend 120, at = wuxi
}

action plug_in when at == wuxi and tries < 2 and battery < 280 {
  60%: charge 280, spend 55
  40%: use 5, spend 20, tries = tries + 1
}

action drive when at == wuxi {
  80%: use 120, spend 130, at = nanjing
  20%: use 150, spend 150, at = nanjing
}

arrived when at == nanjing

policy top_up { forbid drive when at == wuxi and battery < 150 and tries < 2 }

claim "Topping up is safe" under top_up: safe >= 99%
claim "Topping up makes the slot" under top_up: arrived within 5 * 60 >= 80%

# 京沪高速冬季线路: Beijing to Jinan in winter, with a charger in each city on the way.
# Energy is in kWh. The figures are made up, and the pack shuts down rather than go below 20.
battery: 20..420 = 400
var 位置: {北京, 天津, 沧州, 德州, 济南} = 北京
var 天气: {温和, 严寒} = 温和
var 排队: 0..3 = 0  # how often this stop's charger has been busy

let 路段 = if 位置 == 北京 then 160 else if 位置 == 德州 then 155 else 140
let 能耗 = 路段 * (if 天气 == 严寒 then 1.3 else 1)
let 下一站 =
  if 位置 == 北京 then 天津 else if 位置 == 天津 then 沧州 else if 位置 == 沧州 then 德州 else 济南
let 占用 = if 天气 == 严寒 then 45% else 25%
let 可充电 = 位置 != 北京 and 排队 < 3 and battery < 340

action 行驶 {
  65%: use ceil(能耗), 位置 = 下一站, 排队 = 0
  25%: use ceil(能耗 * 1.15), 位置 = 下一站, 排队 = 0  # a headwind
  10%: 天气 = 严寒, use ceil(能耗), 位置 = 下一站, 排队 = 0  # a cold front
}

action 充电 when 可充电 {
  1 - 占用: charge 160
  占用: use 4, 排队 = 排队 + 1  # The cab is heated while the driver waits.
}

arrived when 位置 == 济南

# Charge when the next leg looks tight.
policy 按需充电 {
  forbid 行驶 when 可充电 and battery < 能耗 + 60
}

# Charge at every chance.
policy 逢站必充 {
  forbid 行驶 when 可充电
}

claim "按需充电：可靠率不低于 95%" under 按需充电: safe >= 95%
claim "逢站必充：可靠率不低于 95%" under 逢站必充: safe >= 95%

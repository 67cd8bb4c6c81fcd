var 位置：｛上海，无锡，南京｝＝上海
battery：０..２８０＝２６０
action 行驶 when 位置 == 上海 ｛ ７５％：use 100，位置 = 无锡；２５％：use 130，位置 = 无锡 ｝
action 充电 when 位置 == 无锡 and battery < 200 { 1: charge 100 }
action 行驶 when 位置 == 无锡 { 80%: use 120, 位置 = 南京; 20%: use 150, 位置 = 南京 }
arrived when 位置 == 南京
claim “冬季，满载”：safe >= 95%

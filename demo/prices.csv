product,price,offer,offer_quantity,offer_price
milk,1.89,,,
tea,3.20,,,
peach,0.85,Yogurt,4,3.00
plum,0.90,Yogurt,4,3.00

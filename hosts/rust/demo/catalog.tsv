sku	name	brand	stock	discount	ships_free
101	Wool Socks	Fjell	240	20	true
102	Café Mug		3	0	false
103	Down Parka	Fjell	0		
104	Extra-Wide Insulated Sleeping Pad	Fjell	12	0	true

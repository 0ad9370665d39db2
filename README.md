# winding

Lays out a balanced three-phase motor winding from the slot count, poles, coil span and layers.

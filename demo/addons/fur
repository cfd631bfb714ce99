crash "fur: undefined symbol: mesh_v1"

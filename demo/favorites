glaze
fur

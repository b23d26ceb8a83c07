.block-tools { display: flex; justify-content: space-between; margin-block: -0.35rem; }

# files: src/reconstruct

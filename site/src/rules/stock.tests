expect single_code("FUSE-10A-BX") == "FUSE-10A"
expect single_code("TAPE-DUCT") is none

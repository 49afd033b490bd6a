{"level":"mountain","number":7,"album":[{"parents":{"mother":{"name":"Cicely","sex":"doe","clues":{"spots":{"shows":"spotted"},"horns":{"shows":"hornless"},"fleece":{"both":["curly","straight"]},"coat":{"both":["ink","snow"]},"ears":{"shows":"perky"}}},"father":{"name":"Jasper","sex":"buck","clues":{"spots":{"both":["spotted","plain"]},"horns":{"shows":"hornless"},"fleece":{"both":["curly","straight"]},"coat":{"shows":"rust"},"ears":{"shows":"lop"}}}},"litter":[{"name":"Alder","sex":"buck","clues":{"spots":{"shows":"plain"},"horns":{"shows":"hornless"},"fleece":{"both":["curly","straight"]},"coat":{"shows":"ink"},"ears":{"shows":"perky"}}},{"name":"Tansy","sex":"doe","clues":{"spots":{"shows":"spotted"},"horns":{"shows":"hornless"},"fleece":{"both":["curly","straight"]},"coat":{"shows":"ink"},"ears":{"shows":"perky"}}},{"name":"Dill","sex":"buck","clues":{"spots":{"shows":"plain"},"horns":{"shows":"horned"},"fleece":{"both":["straight","straight"]},"coat":{"shows":"snow"},"ears":{"shows":"perky"}}},{"name":"Ivy","sex":"doe","clues":{"spots":{"shows":"spotted"},"horns":{"shows":"hornless"},"fleece":{"both":["curly","curly"]},"coat":{"shows":"snow"},"ears":{"shows":"perky"}}}],"line":"doe"},{"parents":{"mother":{"name":"Agnes","sex":"doe","clues":{"spots":{"shows":"spotted"},"horns":{"shows":"hornless"},"fleece":{"both":["straight","straight"]},"coat":{"both":["ink","snow"]},"ears":{"shows":"perky"}}},"father":{"name":"Moss","sex":"buck","clues":{"spots":{"shows":"spotted"},"horns":{"shows":"hornless"},"fleece":{"both":["curly","curly"]},"coat":{"both":["ink","snow"]},"ears":{"shows":"lop"}}}},"litter":[{"name":"Colt","sex":"buck","clues":{"spots":{"shows":"plain"},"horns":{"shows":"horned"},"fleece":{"both":["curly","straight"]},"coat":{"shows":"ink"},"ears":{"shows":"lop"}}},{"name":"Noll","sex":"buck","clues":{"spots":{"shows":"spotted"},"horns":{"shows":"hornless"},"fleece":{"both":["curly","straight"]},"coat":{"shows":"ink"},"ears":{"shows":"lop"}}}],"line":"buck"},{"parents":{"mother":{"name":"Gwen","sex":"doe","clues":{"spots":{"shows":"plain"},"horns":{"shows":"hornless"},"fleece":{"both":["curly","straight"]},"coat":{"shows":"ink"},"ears":{"both":["perky","lop"]}}},"father":{"name":"Tam","sex":"buck","clues":{"spots":{"both":["spotted","spotted"]},"horns":{"shows":"hornless"},"fleece":{"both":["curly","curly"]},"coat":{"shows":"honey"},"ears":{"shows":"perky"}}}},"litter":[{"name":"Hugo","sex":"buck","clues":{"spots":{"shows":"spotted"},"horns":{"shows":"horned"},"fleece":{"both":["curly","curly"]},"coat":{"shows":"ink"},"ears":{"shows":"perky"}}},{"name":"Kip","sex":"buck","clues":{"spots":{"shows":"spotted"},"horns":{"shows":"hornless"},"fleece":{"both":["curly","curly"]},"coat":{"shows":"rust"},"ears":{"shows":"lop"}}}],"line":"doe"},{"parents":{"mother":{"name":"Mabel","sex":"doe","clues":{"spots":{"shows":"plain"},"horns":{"shows":"hornless"},"fleece":{"both":["straight","straight"]},"coat":{"shows":"ink"},"ears":{"both":["perky","lop"]}}},"father":{"name":"Basil","sex":"buck","clues":{"spots":{"shows":"spotted"},"horns":{"shows":"horned"},"fleece":{"both":["curly","straight"]},"coat":{"both":["rust","honey"]},"ears":{"shows":"perky"}}}},"litter":[{"name":"Pip","sex":"buck","clues":{"spots":{"shows":"plain"},"horns":{"shows":"horned"},"fleece":{"both":["curly","straight"]},"coat":{"shows":"honey"},"ears":{"shows":"lop"}}},{"name":"Lark","sex":"doe","clues":{"spots":{"shows":"spotted"},"horns":{"shows":"horned"},"fleece":{"both":["curly","straight"]},"coat":{"shows":"ink"},"ears":{"shows":"perky"}}}],"line":"buck"},{"parents":{"mother":{"name":"Dot","sex":"doe","clues":{"spots":{"both":["spotted","plain"]},"horns":{"both":["horned","horned"]},"fleece":{"both":["straight","straight"]},"coat":{"both":["honey","snow"]},"ears":{"both":["perky","perky"]}}},"father":{"name":"Teasel","sex":"buck","clues":{"spots":{"both":["plain","plain"]},"horns":{"both":["horned","horned"]},"fleece":{"both":["curly","curly"]},"coat":{"both":["rust","rust"]},"ears":{"both":["lop","y"]}}}},"litter":[{"name":"Daisy","sex":"doe","clues":{"spots":{"shows":"spotted"},"horns":{"shows":"horned"},"fleece":{"both":["curly","straight"]},"coat":{"shows":"rust"},"ears":{"shows":"perky"}}},{"name":"Clover","sex":"doe","clues":{"spots":{"shows":"plain"},"horns":{"shows":"horned"},"fleece":{"both":["curly","straight"]},"coat":{"shows":"rust"},"ears":{"shows":"perky"}}}],"line":"doe"}],"visits":[{"fair":{"does":[{"name":"Cicely","sex":"doe","clues":{"spots":{"shows":"spotted"},"horns":{"shows":"hornless"},"fleece":{"both":["curly","straight"]},"coat":{"both":["ink","snow"]},"ears":{"shows":"perky"}}},{"name":"Poppy","sex":"doe","clues":{"spots":{"shows":"plain"},"horns":{"shows":"hornless"},"fleece":{"both":["curly","straight"]},"coat":{"both":["ink","snow"]},"ears":{"shows":"lop"}}},{"name":"Rue","sex":"doe","clues":{"spots":{"shows":"spotted"},"horns":{"shows":"hornless"},"fleece":{"both":["curly","straight"]},"coat":{"both":["honey","snow"]},"ears":{"shows":"perky"}}},{"name":"Wren","sex":"doe","clues":{"spots":{"both":["spotted","plain"]},"horns":{"shows":"hornless"},"fleece":{"both":["curly","straight"]},"coat":{"shows":"rust"},"ears":{"shows":"perky"}}}],"bucks":[{"name":"Jasper","sex":"buck","clues":{"spots":{"both":["spotted","plain"]},"horns":{"shows":"hornless"},"fleece":{"both":["curly","straight"]},"coat":{"shows":"rust"},"ears":{"shows":"lop"}}},{"name":"Otto","sex":"buck","clues":{"spots":{"shows":"spotted"},"horns":{"shows":"hornless"},"fleece":{"both":["curly","straight"]},"coat":{"both":["ink","rust"]},"ears":{"shows":"lop"}}},{"name":"Perry","sex":"buck","clues":{"spots":{"both":["spotted","plain"]},"horns":{"shows":"hornless"},"fleece":{"both":["straight","straight"]},"coat":{"shows":"ink"},"ears":{"shows":"lop"}}},{"name":"Vetch","sex":"buck","clues":{"spots":{"shows":"spotted"},"horns":{"both":["hornless","horned"]},"fleece":{"both":["straight","straight"]},"coat":{"shows":"rust"},"ears":{"shows":"lop"}}}]},"refused":[],"chores":["spots","horns"]},{"fair":{"does":[{"name":"Ada","sex":"doe","clues":{"spots":{"shows":"spotted"},"horns":{"both":["hornless","hornless"]},"fleece":{"both":["straight","straight"]},"coat":{"shows":"ink"},"ears":{"shows":"perky"}}},{"name":"Agnes","sex":"doe","clues":{"spots":{"shows":"spotted"},"horns":{"shows":"hornless"},"fleece":{"both":["straight","straight"]},"coat":{"both":["ink","snow"]},"ears":{"shows":"perky"}}},{"name":"Bess","sex":"doe","clues":{"spots":{"shows":"spotted"},"horns":{"both":["hornless","horned"]},"fleece":{"both":["straight","straight"]},"coat":{"shows":"ink"},"ears":{"shows":"lop"}}},{"name":"Hazel","sex":"doe","clues":{"spots":{"both":["spotted","spotted"]},"horns":{"shows":"hornless"},"fleece":{"both":["curly","straight"]},"coat":{"shows":"rust"},"ears":{"shows":"lop"}}}],"bucks":[{"name":"Ezra","sex":"buck","clues":{"spots":{"shows":"spotted"},"horns":{"both":["hornless","hornless"]},"fleece":{"both":["curly","straight"]},"coat":{"shows":"ink"},"ears":{"shows":"perky"}}},{"name":"Finn","sex":"buck","clues":{"spots":{"shows":"spotted"},"horns":{"both":["hornless","horned"]},"fleece":{"both":["straight","straight"]},"coat":{"shows":"ink"},"ears":{"shows":"perky"}}},{"name":"Moss","sex":"buck","clues":{"spots":{"shows":"spotted"},"horns":{"shows":"hornless"},"fleece":{"both":["curly","curly"]},"coat":{"both":["ink","snow"]},"ears":{"shows":"lop"}}},{"name":"Ned","sex":"buck","clues":{"spots":{"both":["spotted","spotted"]},"horns":{"shows":"hornless"},"fleece":{"both":["curly","straight"]},"coat":{"shows":"ink"},"ears":{"shows":"perky"}}}]},"refused":[],"chores":["spots","horns"]},{"fair":{"does":[{"name":"Gwen","sex":"doe","clues":{"spots":{"shows":"plain"},"horns":{"shows":"hornless"},"fleece":{"both":["curly","straight"]},"coat":{"shows":"ink"},"ears":{"both":["perky","lop"]}}},{"name":"Holly","sex":"doe","clues":{"spots":{"both":["spotted","plain"]},"horns":{"shows":"hornless"},"fleece":{"both":["straight","straight"]},"coat":{"shows":"ink"},"ears":{"shows":"perky"}}},{"name":"Iris","sex":"doe","clues":{"spots":{"shows":"plain"},"horns":{"shows":"hornless"},"fleece":{"both":["curly","straight"]},"coat":{"shows":"ink"},"ears":{"both":["perky","perky"]}}},{"name":"Rosa","sex":"doe","clues":{"spots":{"shows":"spotted"},"horns":{"shows":"hornless"},"fleece":{"both":["curly","straight"]},"coat":{"both":["honey","snow"]},"ears":{"shows":"perky"}}}],"bucks":[{"name":"Cob","sex":"buck","clues":{"spots":{"shows":"plain"},"horns":{"shows":"horned"},"fleece":{"both":["curly","straight"]},"coat":{"shows":"snow"},"ears":{"shows":"perky"}}},{"name":"Linus","sex":"buck","clues":{"spots":{"shows":"spotted"},"horns":{"shows":"horned"},"fleece":{"both":["curly","curly"]},"coat":{"both":["ink","honey"]},"ears":{"shows":"lop"}}},{"name":"Quill","sex":"buck","clues":{"spots":{"shows":"spotted"},"horns":{"both":["hornless","hornless"]},"fleece":{"both":["curly","curly"]},"coat":{"shows":"rust"},"ears":{"shows":"perky"}}},{"name":"Tam","sex":"buck","clues":{"spots":{"both":["spotted","spotted"]},"horns":{"shows":"hornless"},"fleece":{"both":["curly","curly"]},"coat":{"shows":"honey"},"ears":{"shows":"perky"}}}]},"refused":[],"chores":["spots","horns"]},{"fair":{"does":[{"name":"Effie","sex":"doe","clues":{"spots":{"shows":"spotted"},"horns":{"shows":"hornless"},"fleece":{"both":["curly","curly"]},"coat":{"both":["rust","rust"]},"ears":{"shows":"perky"}}},{"name":"Mabel","sex":"doe","clues":{"spots":{"shows":"plain"},"horns":{"shows":"hornless"},"fleece":{"both":["straight","straight"]},"coat":{"shows":"ink"},"ears":{"both":["perky","lop"]}}},{"name":"Quince","sex":"doe","clues":{"spots":{"shows":"plain"},"horns":{"shows":"horned"},"fleece":{"both":["straight","straight"]},"coat":{"shows":"ink"},"ears":{"both":["perky","lop"]}}},{"name":"Violet","sex":"doe","clues":{"spots":{"both":["spotted","spotted"]},"horns":{"shows":"hornless"},"fleece":{"both":["curly","curly"]},"coat":{"shows":"ink"},"ears":{"shows":"perky"}}}],"bucks":[{"name":"Basil","sex":"buck","clues":{"spots":{"shows":"spotted"},"horns":{"shows":"horned"},"fleece":{"both":["curly","straight"]},"coat":{"both":["rust","honey"]},"ears":{"shows":"perky"}}},{"name":"Osric","sex":"buck","clues":{"spots":{"shows":"spotted"},"horns":{"both":["hornless","horned"]},"fleece":{"both":["curly","straight"]},"coat":{"shows":"rust"},"ears":{"shows":"perky"}}},{"name":"Rufus","sex":"buck","clues":{"spots":{"both":["spotted","plain"]},"horns":{"shows":"horned"},"fleece":{"both":["curly","straight"]},"coat":{"shows":"rust"},"ears":{"shows":"lop"}}},{"name":"Sage","sex":"buck","clues":{"spots":{"shows":"spotted"},"horns":{"shows":"horned"},"fleece":{"both":["curly","curly"]},"coat":{"both":["rust","honey"]},"ears":{"shows":"perky"}}}]},"refused":[],"chores":["spots","horns"]}],"stage":"finished","pedigree":{"spots":[{"mother":{"from_mother":"plain","from_father":"spotted"},"father":{"from_mother":"spotted","from_father":"plain"}},{"mother":{"from_mother":"plain","from_father":"spotted"},"father":{"from_mother":"plain","from_father":"spotted"}},{"mother":{"from_mother":"plain","from_father":"plain"},"father":{"from_mother":"spotted","from_father":"spotted"}},{"mother":{"from_mother":"plain","from_father":"plain"},"father":{"from_mother":"spotted","from_father":"plain"}},{"mother":{"from_mother":"plain","from_father":"spotted"},"father":{"from_mother":"plain","from_father":"plain"}}],"horns":[{"mother":{"from_mother":"hornless","from_father":"horned"},"father":{"from_mother":"hornless","from_father":"horned"}},{"mother":{"from_mother":"horned","from_father":"hornless"},"father":{"from_mother":"horned","from_father":"hornless"}},{"mother":{"from_mother":"hornless","from_father":"horned"},"father":{"from_mother":"horned","from_father":"hornless"}},{"mother":{"from_mother":"hornless","from_father":"horned"},"father":{"from_mother":"horned","from_father":"horned"}},{"mother":{"from_mother":"horned","from_father":"horned"},"father":{"from_mother":"horned","from_father":"horned"}}],"fleece":[{"mother":{"from_mother":"straight","from_father":"curly"},"father":{"from_mother":"curly","from_father":"straight"}},{"mother":{"from_mother":"straight","from_father":"straight"},"father":{"from_mother":"curly","from_father":"curly"}},{"mother":{"from_mother":"straight","from_father":"curly"},"father":{"from_mother":"curly","from_father":"curly"}},{"mother":{"from_mother":"straight","from_father":"straight"},"father":{"from_mother":"straight","from_father":"curly"}},{"mother":{"from_mother":"straight","from_father":"straight"},"father":{"from_mother":"curly","from_father":"curly"}}],"coat":[{"mother":{"from_mother":"ink","from_father":"snow"},"father":{"from_mother":"rust","from_father":"snow"}},{"mother":{"from_mother":"snow","from_father":"ink"},"father":{"from_mother":"ink","from_father":"snow"}},{"mother":{"from_mother":"ink","from_father":"rust"},"father":{"from_mother":"honey","from_father":"snow"}},{"mother":{"from_mother":"ink","from_father":"snow"},"father":{"from_mother":"honey","from_father":"rust"}},{"mother":{"from_mother":"snow","from_father":"honey"},"father":{"from_mother":"rust","from_father":"rust"}}],"ears":[{"mother":{"from_mother":"perky","from_father":"lop"},"father":{"from_mother":"lop","from_father":"y"}},{"mother":{"from_mother":"perky","from_father":"lop"},"father":{"from_mother":"lop","from_father":"y"}},{"mother":{"from_mother":"lop","from_father":"perky"},"father":{"from_mother":"perky","from_father":"y"}},{"mother":{"from_mother":"perky","from_father":"lop"},"father":{"from_mother":"perky","from_father":"y"}},{"mother":{"from_mother":"perky","from_father":"perky"},"father":{"from_mother":"lop","from_father":"y"}}]}}

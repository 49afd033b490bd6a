{"level":"mountain","number":172,"album":[{"parents":{"mother":{"name":"Rosa","sex":"doe","clues":{"spots":{"shows":"spotted"},"horns":{"shows":"horned"},"fleece":{"both":["curly","straight"]},"coat":{"shows":"ink"},"ears":{"both":["perky","lop"]}}},"father":{"name":"Ezra","sex":"buck","clues":{"spots":{"shows":"plain"},"horns":{"shows":"hornless"},"fleece":{"both":["curly","straight"]},"coat":{"both":["rust","snow"]},"ears":{"shows":"lop"}}}},"litter":[{"name":"Wick","sex":"buck","clues":{"spots":{"shows":"spotted"},"horns":{"shows":"hornless"},"fleece":{"both":["straight","straight"]},"coat":{"shows":"ink"},"ears":{"shows":"lop"}}},{"name":"Dot","sex":"doe","clues":{"spots":{"shows":"spotted"},"horns":{"shows":"horned"},"fleece":{"both":["straight","straight"]},"coat":{"shows":"rust"},"ears":{"shows":"perky"}}},{"name":"Thea","sex":"doe","clues":{"spots":{"shows":"spotted"},"horns":{"shows":"hornless"},"fleece":{"both":["curly","curly"]},"coat":{"shows":"honey"},"ears":{"shows":"lop"}}},{"name":"Lark","sex":"doe","clues":{"spots":{"shows":"spotted"},"horns":{"shows":"horned"},"fleece":{"both":["curly","straight"]},"coat":{"shows":"ink"},"ears":{"shows":"lop"}}}],"line":"buck"},{"parents":{"mother":{"name":"Iris","sex":"doe","clues":{"spots":{"shows":"spotted"},"horns":{"shows":"hornless"},"fleece":{"both":["curly","curly"]},"coat":{"both":["rust","honey"]},"ears":{"shows":"perky"}}},"father":{"name":"Finn","sex":"buck","clues":{"spots":{"shows":"plain"},"horns":{"both":["hornless","horned"]},"fleece":{"both":["straight","straight"]},"coat":{"shows":"ink"},"ears":{"shows":"perky"}}}},"litter":[{"name":"Una","sex":"doe","clues":{"spots":{"shows":"plain"},"horns":{"shows":"hornless"},"fleece":{"both":["curly","straight"]},"coat":{"shows":"honey"},"ears":{"shows":"perky"}}},{"name":"Jory","sex":"buck","clues":{"spots":{"shows":"spotted"},"horns":{"shows":"horned"},"fleece":{"both":["curly","straight"]},"coat":{"shows":"ink"},"ears":{"shows":"lop"}}}],"line":"doe"},{"parents":{"mother":{"name":"Olive","sex":"doe","clues":{"spots":{"shows":"plain"},"horns":{"shows":"hornless"},"fleece":{"both":["curly","straight"]},"coat":{"both":["rust","snow"]},"ears":{"shows":"perky"}}},"father":{"name":"Digby","sex":"buck","clues":{"spots":{"both":["spotted","plain"]},"horns":{"shows":"hornless"},"fleece":{"both":["curly","straight"]},"coat":{"shows":"rust"},"ears":{"shows":"perky"}}}},"litter":[{"name":"Alder","sex":"buck","clues":{"spots":{"shows":"spotted"},"horns":{"shows":"hornless"},"fleece":{"both":["curly","straight"]},"coat":{"shows":"honey"},"ears":{"shows":"lop"}}},{"name":"Noll","sex":"buck","clues":{"spots":{"shows":"spotted"},"horns":{"shows":"horned"},"fleece":{"both":["curly","straight"]},"coat":{"shows":"honey"},"ears":{"shows":"perky"}}}],"line":"buck"},{"litter":[{"name":"Flint","sex":"buck","clues":{"spots":{"shows":"spotted"},"horns":{"shows":"hornless"},"fleece":{"both":["curly","straight"]},"coat":{"shows":"honey"},"ears":{"shows":"perky"}}},{"name":"Bess","sex":"doe","clues":{"spots":{"shows":"spotted"},"horns":{"shows":"hornless"},"fleece":{"both":["curly","curly"]},"coat":{"shows":"rust"},"ears":{"shows":"perky"}}}],"line":"doe"},{"parents":{"mother":{"name":"Ada","sex":"doe","clues":{"spots":{"both":["spotted","spotted"]},"horns":{"both":["hornless","hornless"]},"fleece":{"both":["straight","straight"]},"coat":{"both":["honey","honey"]},"ears":{"both":["perky","perky"]}}},"father":{"name":"Colt","sex":"buck","clues":{"spots":{"both":["spotted","spotted"]},"horns":{"both":["hornless","hornless"]},"fleece":{"both":["curly","straight"]},"coat":{"both":["honey","honey"]},"ears":{"both":["perky","y"]}}}},"litter":[],"line":"buck"}],"visits":[{"fair":{"does":[{"name":"Holly","sex":"doe","clues":{"spots":{"shows":"spotted"},"horns":{"both":["hornless","horned"]},"fleece":{"both":["straight","straight"]},"coat":{"shows":"ink"},"ears":{"shows":"perky"}}},{"name":"Ivy","sex":"doe","clues":{"spots":{"shows":"plain"},"horns":{"both":["hornless","horned"]},"fleece":{"both":["curly","straight"]},"coat":{"shows":"ink"},"ears":{"shows":"perky"}}},{"name":"Pearl","sex":"doe","clues":{"spots":{"shows":"spotted"},"horns":{"shows":"horned"},"fleece":{"both":["curly","straight"]},"coat":{"shows":"rust"},"ears":{"both":["perky","lop"]}}},{"name":"Rosa","sex":"doe","clues":{"spots":{"shows":"spotted"},"horns":{"shows":"horned"},"fleece":{"both":["curly","straight"]},"coat":{"shows":"ink"},"ears":{"both":["perky","lop"]}}}],"bucks":[{"name":"Ezra","sex":"buck","clues":{"spots":{"shows":"plain"},"horns":{"shows":"hornless"},"fleece":{"both":["curly","straight"]},"coat":{"both":["rust","snow"]},"ears":{"shows":"lop"}}},{"name":"Kip","sex":"buck","clues":{"spots":{"both":["spotted","spotted"]},"horns":{"shows":"hornless"},"fleece":{"both":["curly","curly"]},"coat":{"shows":"rust"},"ears":{"shows":"lop"}}},{"name":"Quill","sex":"buck","clues":{"spots":{"shows":"spotted"},"horns":{"shows":"hornless"},"fleece":{"both":["curly","straight"]},"coat":{"both":["rust","snow"]},"ears":{"shows":"perky"}}},{"name":"Sage","sex":"buck","clues":{"spots":{"shows":"plain"},"horns":{"both":["hornless","hornless"]},"fleece":{"both":["curly","straight"]},"coat":{"shows":"rust"},"ears":{"shows":"lop"}}}]},"refused":[],"chores":["spots","horns"]},{"fair":{"does":[{"name":"Flora","sex":"doe","clues":{"spots":{"both":["spotted","plain"]},"horns":{"shows":"hornless"},"fleece":{"both":["curly","curly"]},"coat":{"shows":"honey"},"ears":{"shows":"perky"}}},{"name":"Gwen","sex":"doe","clues":{"spots":{"shows":"spotted"},"horns":{"shows":"horned"},"fleece":{"both":["curly","curly"]},"coat":{"shows":"honey"},"ears":{"both":["perky","lop"]}}},{"name":"Iris","sex":"doe","clues":{"spots":{"shows":"spotted"},"horns":{"shows":"hornless"},"fleece":{"both":["curly","curly"]},"coat":{"both":["rust","honey"]},"ears":{"shows":"perky"}}},{"name":"Sorrel","sex":"doe","clues":{"spots":{"shows":"spotted"},"horns":{"both":["hornless","horned"]},"fleece":{"both":["curly","curly"]},"coat":{"shows":"rust"},"ears":{"shows":"lop"}}}],"bucks":[{"name":"Cob","sex":"buck","clues":{"spots":{"shows":"plain"},"horns":{"shows":"hornless"},"fleece":{"both":["curly","curly"]},"coat":{"both":["ink","snow"]},"ears":{"shows":"perky"}}},{"name":"Finn","sex":"buck","clues":{"spots":{"shows":"plain"},"horns":{"both":["hornless","horned"]},"fleece":{"both":["straight","straight"]},"coat":{"shows":"ink"},"ears":{"shows":"perky"}}},{"name":"Rufus","sex":"buck","clues":{"spots":{"shows":"plain"},"horns":{"both":["hornless","hornless"]},"fleece":{"both":["curly","straight"]},"coat":{"shows":"ink"},"ears":{"shows":"perky"}}},{"name":"Yew","sex":"buck","clues":{"spots":{"both":["spotted","spotted"]},"horns":{"shows":"hornless"},"fleece":{"both":["curly","straight"]},"coat":{"shows":"ink"},"ears":{"shows":"perky"}}}]},"refused":[],"chores":["spots","horns"]},{"fair":{"does":[{"name":"Greta","sex":"doe","clues":{"spots":{"shows":"plain"},"horns":{"shows":"horned"},"fleece":{"both":["curly","curly"]},"coat":{"both":["rust","snow"]},"ears":{"shows":"lop"}}},{"name":"Nell","sex":"doe","clues":{"spots":{"shows":"spotted"},"horns":{"both":["hornless","horned"]},"fleece":{"both":["straight","straight"]},"coat":{"shows":"ink"},"ears":{"shows":"perky"}}},{"name":"Nettle","sex":"doe","clues":{"spots":{"shows":"plain"},"horns":{"shows":"hornless"},"fleece":{"both":["curly","curly"]},"coat":{"both":["ink","rust"]},"ears":{"shows":"perky"}}},{"name":"Olive","sex":"doe","clues":{"spots":{"shows":"plain"},"horns":{"shows":"hornless"},"fleece":{"both":["curly","straight"]},"coat":{"both":["rust","snow"]},"ears":{"shows":"perky"}}}],"bucks":[{"name":"Digby","sex":"buck","clues":{"spots":{"both":["spotted","plain"]},"horns":{"shows":"hornless"},"fleece":{"both":["curly","straight"]},"coat":{"shows":"rust"},"ears":{"shows":"perky"}}},{"name":"Hugo","sex":"buck","clues":{"spots":{"shows":"spotted"},"horns":{"shows":"horned"},"fleece":{"both":["curly","straight"]},"coat":{"both":["ink","honey"]},"ears":{"shows":"perky"}}},{"name":"Monty","sex":"buck","clues":{"spots":{"shows":"spotted"},"horns":{"both":["hornless","horned"]},"fleece":{"both":["curly","straight"]},"coat":{"shows":"ink"},"ears":{"shows":"lop"}}},{"name":"Perry","sex":"buck","clues":{"spots":{"shows":"spotted"},"horns":{"shows":"hornless"},"fleece":{"both":["curly","straight"]},"coat":{"both":["rust","honey"]},"ears":{"shows":"lop"}}}]},"refused":[],"chores":["spots","horns"]},{"fair":{"does":[{"name":"Cicely","sex":"doe","clues":{"spots":{"both":["spotted","spotted"]},"horns":{"shows":"hornless"},"fleece":{"both":["curly","straight"]},"coat":{"shows":"ink"},"ears":{"shows":"perky"}}},{"name":"Clover","sex":"doe","clues":{"spots":{"shows":"spotted"},"horns":{"shows":"horned"},"fleece":{"both":["curly","straight"]},"coat":{"both":["honey","honey"]},"ears":{"shows":"perky"}}},{"name":"Rue","sex":"doe","clues":{"spots":{"shows":"spotted"},"horns":{"shows":"hornless"},"fleece":{"both":["curly","straight"]},"coat":{"both":["rust","snow"]},"ears":{"shows":"perky"}}},{"name":"Violet","sex":"doe","clues":{"spots":{"both":["spotted","spotted"]},"horns":{"shows":"hornless"},"fleece":{"both":["curly","straight"]},"coat":{"shows":"honey"},"ears":{"shows":"perky"}}}],"bucks":[{"name":"Dill","sex":"buck","clues":{"spots":{"shows":"spotted"},"horns":{"both":["hornless","horned"]},"fleece":{"both":["curly","straight"]},"coat":{"shows":"honey"},"ears":{"shows":"perky"}}},{"name":"Moss","sex":"buck","clues":{"spots":{"shows":"spotted"},"horns":{"both":["hornless","horned"]},"fleece":{"both":["curly","straight"]},"coat":{"shows":"ink"},"ears":{"shows":"perky"}}},{"name":"Ulric","sex":"buck","clues":{"spots":{"both":["spotted","plain"]},"horns":{"shows":"horned"},"fleece":{"both":["curly","straight"]},"coat":{"shows":"ink"},"ears":{"shows":"perky"}}},{"name":"Zeb","sex":"buck","clues":{"spots":{"shows":"plain"},"horns":{"both":["hornless","horned"]},"fleece":{"both":["curly","straight"]},"coat":{"shows":"rust"},"ears":{"shows":"perky"}}}]},"refused":[],"chores":[]}],"stage":"choosing","pedigree":{"spots":[{"mother":{"from_mother":"spotted","from_father":"spotted"},"father":{"from_mother":"plain","from_father":"plain"}},{"mother":{"from_mother":"plain","from_father":"spotted"},"father":{"from_mother":"plain","from_father":"plain"}},{"mother":{"from_mother":"plain","from_father":"plain"},"father":{"from_mother":"spotted","from_father":"plain"}},{"mother":{"from_mother":"spotted","from_father":"spotted"},"father":{"from_mother":"plain","from_father":"plain"}},{"mother":{"from_mother":"spotted","from_father":"spotted"},"father":{"from_mother":"spotted","from_father":"spotted"}}],"horns":[{"mother":{"from_mother":"horned","from_father":"horned"},"father":{"from_mother":"hornless","from_father":"horned"}},{"mother":{"from_mother":"horned","from_father":"hornless"},"father":{"from_mother":"hornless","from_father":"horned"}},{"mother":{"from_mother":"hornless","from_father":"horned"},"father":{"from_mother":"hornless","from_father":"horned"}},{"mother":{"from_mother":"hornless","from_father":"hornless"},"father":{"from_mother":"horned","from_father":"hornless"}},{"mother":{"from_mother":"hornless","from_father":"hornless"},"father":{"from_mother":"hornless","from_father":"hornless"}}],"fleece":[{"mother":{"from_mother":"straight","from_father":"curly"},"father":{"from_mother":"curly","from_father":"straight"}},{"mother":{"from_mother":"curly","from_father":"curly"},"father":{"from_mother":"straight","from_father":"straight"}},{"mother":{"from_mother":"curly","from_father":"straight"},"father":{"from_mother":"straight","from_father":"curly"}},{"mother":{"from_mother":"straight","from_father":"curly"},"father":{"from_mother":"straight","from_father":"curly"}},{"mother":{"from_mother":"straight","from_father":"straight"},"father":{"from_mother":"straight","from_father":"curly"}}],"coat":[{"mother":{"from_mother":"honey","from_father":"ink"},"father":{"from_mother":"rust","from_father":"snow"}},{"mother":{"from_mother":"rust","from_father":"honey"},"father":{"from_mother":"snow","from_father":"ink"}},{"mother":{"from_mother":"snow","from_father":"rust"},"father":{"from_mother":"honey","from_father":"rust"}},{"mother":{"from_mother":"honey","from_father":"honey"},"father":{"from_mother":"rust","from_father":"honey"}},{"mother":{"from_mother":"honey","from_father":"honey"},"father":{"from_mother":"honey","from_father":"honey"}}],"ears":[{"mother":{"from_mother":"lop","from_father":"perky"},"father":{"from_mother":"lop","from_father":"y"}},{"mother":{"from_mother":"lop","from_father":"perky"},"father":{"from_mother":"perky","from_father":"y"}},{"mother":{"from_mother":"lop","from_father":"perky"},"father":{"from_mother":"perky","from_father":"y"}},{"mother":{"from_mother":"perky","from_father":"perky"},"father":{"from_mother":"perky","from_father":"y"}},{"mother":{"from_mother":"perky","from_father":"perky"},"father":{"from_mother":"perky","from_father":"y"}}]}}

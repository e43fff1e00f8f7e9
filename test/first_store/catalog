#KXύZΎC`Ή*θι{ACό‰qAM¬εFέC‚w~‘¥hΑ{KJCafΓ© Hourf‚τaD|€ύΐ²ΕX ÒΛ?φ›*Pί!'ªϊϋ‚=Άxm4hΨΝΫμbƒ‚τaD|€ύΐ›CX ÒΛ?φ›*Pί!'ªϊϋ‚=Άxm4hΨΝΫμbƒ‚τaD|—ύΐX ÒΛ?φ›*Pί!'ªϊϋ‚=Άxm4hΨΝΫμbƒΐΔ‚t‚τaD|Ψόΐ›CX •΄6#·ªΪβ©^8"hη‹sιZjesH’Sa‚τaD| ύΐ²ΕX Ι|·5	®L2§‹΄tFV6Ψ)φέ¤ΊΊ‚E©‚τaD|4ύΐX ψ‹Ά}ΰ‘yΚM>_ΏΧ@#5”DΆΖ ‹Ga‚τaD|5ύΐX ‹Γ΄m#Η5K‰lφ]θΙΫoΛ(ϋ/Δaÿa=Mνε‚τaD|8ύΐ²ΕX c#¶υΗ φή:-‚ϋ§Δ©KΕJVVnφυ¦Ά^YS‚τaD|@ύΐX c#¶υΗ φή:-‚ϋ§Δ©KΕJVVnφυ¦Ά^YS‚τaD|€ύΐ²ΕX !q“_UΖΙήp‰§{Ό<3σ§vΉa¬θ~—ιN‚τaD|€ύΐ›CX !q“_UΖΙήp‰§{Ό<3σ§vΉa¬θ~—ιN‚τaD|”ύΐX !q“_UΖΙήp‰§{Ό<3σ§vΉa¬θ~—ιN‚τaD|—ύΐX ÒΛ?φ›*Pί!'ªϊϋ‚=Άxm4hΨΝΫμbƒΑ{KDjazzn‚τaD|Ψόΐ›CX Ι|·5	®L2§‹΄tFV6Ψ)φέ¤ΊΊ‚E©‚τaD| ύΐ²ΕX Ι|·5	®L2§‹΄tFV6Ψ)φέ¤ΊΊ‚E©‚τaD|4ύΐX ψ‹Ά}ΰ‘yΚM>_ΏΧ@#5”DΆΖ ‹Ga‚τaD|5ύΐX ‹Γ΄m#Η5K‰lφ]θΙΫoΛ(ϋ/Δaÿa=Mνε‚τaD|€ύΐ²ΕX !q“_UΖΙήp‰§{Ό<3σ§vΉa¬θ~—ιN‚τaD|€ύΐ›CX !q“_UΖΙήp‰§{Ό<3σ§vΉa¬θ~—ιN‚τaD|”ύΐX !q“_UΖΙήp‰§{Ό<3σ§vΉa¬θ~—ιNΑ{KDnewsf‚τaD|Ψόΐ›CX c#¶υΗ φή:-‚ϋ§Δ©KΕJVVnφυ¦Ά^YS‚τaD|8ύΐ²ΕX c#¶υΗ φή:-‚ϋ§Δ©KΕJVVnφυ¦Ά^YS‚τaD|@ύΐX c#¶υΗ φή:-‚ϋ§Δ©KΕJVVnφυ¦Ά^YS€
{
  "deps/extra/data_table/data_table.Say.table_search: Search": "Ara",
  "deps/extra/data_table/data_table.Say.table_filter: Filter by {column}": "Filtrele: {column}",
  "deps/extra/data_table/data_table.Say.table_filter_in_use: Filter by {column} ({count, number})": "Filtrele: {column} ({count, number})",
  "deps/extra/data_table/data_table.Say.table_yes: Yes": "Evet",
  "deps/extra/data_table/data_table.Say.table_no: No": "Hayır",
  "deps/extra/data_table/data_table.Say.table_number: {n, number}": "{n, number}",
  "deps/extra/data_table/data_table.Say.table_reset: Reset": "Sıfırla",
  "deps/extra/data_table/data_table.Say.table_columns: Columns": "Sütunlar",
  "deps/extra/data_table/data_table.Say.table_resize: Resize {column}": "{column} sütununu boyutlandır",
  "deps/extra/data_table/data_table.Say.table_sort: Sort by": "Sırala",
  "deps/extra/data_table/data_table.Say.table_unsorted: Default order": "Varsayılan sıra",
  "deps/extra/data_table/data_table.Say.table_ascending: {column}, ascending": "{column}, artan",
  "deps/extra/data_table/data_table.Say.table_descending: {column}, descending": "{column}, azalan",
  "deps/extra/data_table/data_table.Say.table_sort_rank: {column}, sort {rank, number}": "{column}, {rank, number}. sıralama",
  "deps/extra/data_table/data_table.Say.table_blank: (blank)": "(boş)",
  "deps/extra/data_table/data_table.Say.table_loading: Loading…": "Yükleniyor…",
  "deps/extra/data_table/data_table.Say.table_no_rows: Nothing here yet": "Henüz bir şey yok",
  "deps/extra/data_table/data_table.Say.table_no_matches: No results": "Sonuç yok",
  "deps/extra/data_table/data_table.Say.table_no_matches_hint: Try other words, or fewer filters.": "Başka sözcükler ya da daha az filtre deneyin.",
  "deps/extra/data_table/data_table.Say.table_clear_filters: Clear filters": "Filtreleri temizle",
  "deps/extra/data_table/data_table.Say.table_select_row: Select {row}": "Seç: {row}",
  "deps/extra/data_table/data_table.Say.table_select_page: Select all rows shown": "Gösterilen tüm satırları seç",
  "deps/extra/data_table/data_table.Say.table_select_all: Select all {total, number}": "Tümünü seç ({total, number})",
  "deps/extra/data_table/data_table.Say.table_selected: {count, number} of {total, number} selected": "{total, number} satırdan {count, number} tanesi seçildi",
  "deps/extra/data_table/data_table.Say.table_clear_selection: Clear selection": "Seçimi temizle",
  "deps/extra/data_table/data_table.Say.table_showing: {first, number}–{last, number} of {total, number}": "{first, number}–{last, number} / {total, number}",
  "deps/extra/data_table/data_table.Say.table_page_size: Rows per page": "Sayfa başına satır",
  "deps/extra/data_table/pagination.Say.pagination_pages: Pages": "Sayfalar",
  "deps/extra/data_table/pagination.Say.pagination_page: Page {page, number}": "Sayfa {page, number}",
  "deps/extra/data_table/pagination.Say.pagination_number: {page, number}": "{page, number}",
  "deps/extra/data_table/pagination.Say.pagination_previous: Previous page": "Önceki sayfa",
  "deps/extra/data_table/pagination.Say.pagination_next: Next page": "Sonraki sayfa",
  "deps/extra/zoomable/buttons.Say.zoom_in: Zoom in": "Yakınlaştır",
  "deps/extra/zoomable/buttons.Say.zoom_out: Zoom out": "Uzaklaştır",
  "deps/extra/zoomable/buttons.Say.zoom_fit: Show all": "Tümünü göster",
  "site/src/ballot.Say.vote_yes: Yes to {sample}": "{sample} için evet",
  "site/src/ballot.Say.vote_no: No to {sample}": "{sample} için hayır",
  "site/src/ballot.Say.turnout: {count, plural, =0 {No votes yet} one {# vote so far} other {# votes so far}}": "{count, plural, =0 {Henüz oy yok} one {Şimdilik # oy} other {Şimdilik # oy}}",
  "site/src/closing.Say.team: Voted so far: {turnout, number}, in a team of {size, number}.": "{size, number} kişilik ekipte şimdiye kadar {turnout, number} kişi oy verdi.",
  "site/src/garment_words.Say.target: Target {pieces, number}": "Hedef {pieces, number}",
  "site/src/garment_words.Say.pieces: {count, plural, one {# piece} other {# pieces}}": "{count, plural, one {# adet} other {# adet}}",
  "site/src/outcome.Say.you_voted: Your vote: {side}": "Oyunuz: {side}",
  "site/src/outcome_words.Say.sold: {sold, number} sold of {made, number} made": "{made, number} üretildi, {sold, number} satıldı",
  "site/src/people_screen.Say.manage: Manage {email}": "Yönet: {email}",
  "site/src/people_screen.Say.give_role: Change role to {role}": "Rolünü değiştir: {role}",
  "site/src/people_screen.Say.invited_by: Invited by {name}": "Davet eden: {name}",
  "site/src/verdict.Say.score: {yes, number} for, {no, number} against": "{yes, number} evet, {no, number} hayır",
  "site/src/verdict.Say.weight: Weight {weight}": "Ağırlık {weight}",
  "site/src/verdict.Say.closed: Closed by {name} on {date}. Each vote keeps the weight that it had then.": "{date} tarihinde {name} kapattı. Her oy, o günkü ağırlığını korur.",
  "site/src/verdict.Say.you: {name} (you)": "{name} (siz)",
  "site/src/verdict.Say.renamed: {name} (now {today})": "{name} (şimdi {today})",
  "site/src/verdicts_screen.Say.out_of: {right, number} of {all, number}": "{right, number} / {all, number}",
  "site/src/vote_screen.Say.waiting: {count, plural, =0 {You've voted on every sample.} one {# sample is waiting for your vote.} other {# samples are waiting for your vote.}}": "{count, plural, =0 {Bütün numunelere oy verdiniz.} one {# numune oyunuzu bekliyor.} other {# numune oyunuzu bekliyor.}}",
  "site/src/weight_screen.Say.limited: That adds up to {total, number}, but a weight stays between 1 and 10.": "Toplam {total, number} ediyor, ancak ağırlık 1 ile 10 arasında kalır.",
  "document: An Eye for Sellers": "An Eye for Sellers",
  "text: Keep mine": "Benimki kalsın",
  "text: Use theirs": "Diğerini kullan",
  "text: This changed while you were editing.": "Siz düzenlerken bu değişti.",
  "text: This isn't valid.": "Bu geçerli değil.",
  "text: Enter a whole number.": "Bir tam sayı girin.",
  "text: Enter a plain number such as 1.5, with at most 1 decimal place.": "1.5 gibi, en çok 1 ondalık basamaklı bir sayı girin.",
  "text: Enter a plain number such as {example}, with at most {count} decimal places.": "{example} gibi, en çok {count} ondalık basamaklı bir sayı girin.",
  "text: Choose one of the options.": "Seçeneklerden birini seçin.",
  "text: Part of this form may not have loaded. Continue anyway?": "Formun bir kısmı yüklenmemiş olabilir. Yine de devam edilsin mi?",
  "text: This form hasn't finished loading. Please try again.": "Form henüz yüklenmedi. Lütfen yeniden deneyin.",
  "text: {count} bytes": "{count} bayt",
  "text: Choose up to 1 file.": "En çok 1 dosya seçin.",
  "text: Choose up to {count} files.": "En çok {count} dosya seçin.",
  "text: {name} is too large. A file can be up to {size}.": "{name} çok büyük. Bir dosya en çok {size} olabilir.",
  "text: {name} has changed, or can't be read. Please choose it again.": "{name} değişmiş ya da okunamıyor. Lütfen yeniden seçin.",
  "text: A file is still uploading, so it may not be included. Continue anyway?": "Bir dosya hâlâ yükleniyor, bu yüzden eklenmeyebilir. Yine de devam edilsin mi?",
  "text: This page changed before you could answer “{text}”": "Siz şu soruyu yanıtlayamadan sayfa değişti: “{text}”",
  "text: Signing out. Please keep this page open while your changes are sent.": "Çıkış yapılıyor. Değişiklikleriniz gönderilirken lütfen sayfayı açık tutun.",
  "text: You're signed out on this device. Waiting for the server.": "Bu cihazda çıkış yaptınız. Sunucu bekleniyor.",
  "text: There's nothing at this address.": "Bu adreste bir şey yok.",
  "text: That wasn't saved, because the server can't be reached. Please try again.": "Sunucuya ulaşılamadığı için kaydedilmedi. Lütfen yeniden deneyin.",
  "text: Something wasn't saved, because you were being signed in or out. Please try again.": "O sırada giriş ya da çıkış yapıldığı için bir değişiklik kaydedilmedi. Lütfen yeniden deneyin.",
  "text: {reason} An earlier try may have been saved, so please check.": "{reason} Önceki bir deneme kaydedilmiş olabilir, lütfen kontrol edin.",
  "text: Part of it may have been done, so please check.": "Bir kısmı yapılmış olabilir, lütfen kontrol edin.",
  "text: That wasn't saved, because this has changed since you opened it. Please check it and try again.": "Siz açtıktan sonra değiştiği için kaydedilmedi. Lütfen kontrol edip yeniden deneyin.",
  "text: A change wasn't kept, because its item has been closed, replaced or removed.": "İlgili kayıt kapatıldığı, değiştirildiği ya da silindiği için bir değişiklik saklanmadı.",
  "text: Waiting for the server. Please keep this page open.": "Sunucu bekleniyor. Lütfen sayfayı açık tutun.",
  "text: This page couldn't be brought up to date. It will keep trying.": "Sayfa güncellenemedi. Denemeye devam edecek.",
  "text: It will keep trying.": "Denemeye devam edecek.",
  "text: That was saved, but this page couldn't be brought up to date. {reason}": "Kaydedildi, ancak sayfa güncellenemedi. {reason}",
  "text: A change made by the previous account may or may not have been saved.": "Önceki hesabın yaptığı bir değişikliğin kaydedilip kaydedilmediği bilinmiyor.",
  "text: Your last change may not have been saved before you left. Please check.": "Son değişikliğiniz siz ayrılmadan önce kaydedilmemiş olabilir. Lütfen kontrol edin.",
  "text: Your last change wasn't saved before you left.": "Son değişikliğiniz siz ayrılmadan önce kaydedilmedi.",
  "text: There have been too many tries. Please wait a while, and try again.": "Çok fazla deneme yapıldı. Lütfen biraz bekleyip yeniden deneyin.",
  "text: Your earlier try was saved, so this one wasn't sent. Please check.": "Önceki denemeniz kaydedildiği için bu gönderilmedi. Lütfen kontrol edin.",
  "text: Your earlier try may have been saved, so this one wasn't sent. Please check, and try again if you still need to.": "Önceki denemeniz kaydedilmiş olabileceği için bu gönderilmedi. Lütfen kontrol edin, gerekirse yeniden deneyin.",
  "text: A file is still uploading. Please try again once it has finished.": "Bir dosya hâlâ yükleniyor. Lütfen bitince yeniden deneyin.",
  "text: That didn't get through, and wasn't saved. Please try again.": "İletilemedi ve kaydedilmedi. Lütfen yeniden deneyin.",
  "text: This page is out of date. Please reload it.": "Bu sayfa güncel değil. Lütfen yenileyin.",
  "text: That was saved, but this page is out of date. Please reload it.": "Kaydedildi, ancak bu sayfa güncel değil. Lütfen yenileyin.",
  "text: That was saved, but the server's reply was lost. Please reload the page.": "Kaydedildi, ancak sunucunun yanıtı kayboldu. Lütfen sayfayı yenileyin.",
  "text: The server isn't answering, so your change may not have been saved. This page will keep checking.": "Sunucu yanıt vermiyor, değişikliğiniz kaydedilmemiş olabilir. Sayfa kontrol etmeye devam edecek.",
  "text: The change that this page was checking on was saved after all.": "Sayfanın kontrol ettiği değişiklik kaydedilmiş.",
  "text: That was the same as your earlier try, so it's been saved only once.": "Önceki denemenizle aynı olduğu için yalnızca bir kez kaydedildi.",
  "text: The server refused to sign you out, so you may still be signed in.": "Sunucu çıkışı reddetti, oturumunuz hâlâ açık olabilir.",
  "text: The server didn't answer. Please try again.": "Sunucu yanıt vermedi. Lütfen yeniden deneyin.",
  "text: You're signed in now. Please try again.": "Giriş yaptınız. Lütfen yeniden deneyin.",
  "text: Done": "Tamam",
  "text: Dismiss": "Kapat",
  "text: That could be two numbers. Write {whole} or {decimal}.": "Bu iki türlü okunabilir. {whole} ya da {decimal} yazın.",
  "text: You typed {typed}, which this field would take for {value}.": "{typed} yazdınız, bu alan bunu {value} olarak okur.",
  "text: This changed to “{text}” while you were editing.": "Siz düzenlerken bu “{text}” olarak değişti.",
  "text: This page has changed, and your text may not have been saved. You had typed: “{text}”": "Sayfa değişti ve metniniz kaydedilmemiş olabilir. Yazdığınız: “{text}”",
  "text: This page changed as it loaded, so nothing was done. Please try again.": "Sayfa yüklenirken değiştiği için işlem yapılmadı. Lütfen yeniden deneyin.",
  "text: Some of what you typed was missed while the form was busy. Please check the form before you send it.": "Form meşgulken yazdıklarınızın bir kısmı alınamadı. Göndermeden önce lütfen kontrol edin.",
  "text: The form was busy, so it didn't take what you typed: “{text}”": "Form meşgul olduğu için yazdığınız alınamadı: “{text}”",
  "text: The form was busy, so your last press didn't count.": "Form meşgul olduğu için son tıklamanız sayılmadı.",
  "text: This is required.": "Bu alan zorunludur.",
  "text: That changed just as you pressed it, so nothing was done. Please check it and press again.": "Tam bastığınız sırada değiştiği için işlem yapılmadı. Lütfen kontrol edip yeniden basın.",
  "text: Some changes haven't been saved. Sign out anyway?": "Bazı değişiklikler kaydedilmedi. Yine de çıkış yapılsın mı?",
  "text: Please sign in.": "Lütfen giriş yapın.",
  "text: The server refused that.": "Sunucu bunu reddetti.",
  "text: Something went wrong.": "Bir şeyler ters gitti.",
  "text: The server can't be reached. Please try again.": "Sunucuya ulaşılamıyor. Lütfen yeniden deneyin.",
  "text: This may or may not have been saved. Please check.": "Kaydedilip kaydedilmediği bilinmiyor. Lütfen kontrol edin.",
  "text: This page did not load fully.": "Sayfa tam yüklenmedi.",
  "text: Reload": "Yenile",
  "text: (what you haven't saved will be lost)": "(kaydetmedikleriniz kaybolur)",
  "text: What you had typed here has been put back.": "Buraya yazdıklarınız geri getirildi.",
  "text: Enter a name of up to 100 characters.": "En çok 100 karakterlik bir ad girin.",
  "text: Enter a price above 0, up to 1,000,000.": "0'dan büyük, en çok 1.000.000 olan bir fiyat girin.",
  "text: Enter a whole number from 1 to 1,000,000.": "1 ile 1.000.000 arasında bir tam sayı girin.",
  "text: Enter a name of up to 80 characters.": "En çok 80 karakterlik bir ad girin.",
  "text: Keep the notes to 1,000 characters.": "Notlar en çok 1.000 karakter olabilir.",
  "text: Keep your reason to 280 characters.": "Gerekçeniz en çok 280 karakter olabilir.",
  "text: Enter a whole number from 0 to 1,000,000.": "0 ile 1.000.000 arasında bir tam sayı girin.",
  "text: Your password has been changed.": "Şifreniz değiştirildi.",
  "text: Current password": "Mevcut şifre",
  "text: New password": "Yeni şifre",
  "text: Change password": "Şifreyi değiştir",
  "text: Your name has been changed.": "Adınız değiştirildi.",
  "text: Your name": "Adınız",
  "text: The team sees this beside your votes, once they've closed.": "Oylama kapandıktan sonra ekip, oyunuzun yanında bu adı görür.",
  "text: Change name": "Adı değiştir",
  "text: Your account": "Hesabınız",
  "text: Go to the samples": "Numunelere git",
  "text: Yes": "Evet",
  "text: No": "Hayır",
  "text: Will it reach its target?": "Hedefine ulaşır mı?",
  "text: Only you can see your vote, and you can change it until the close. Then the team sees it, with your name and reason.": "Oyunuzu yalnızca siz görürsünüz ve kapanışa kadar değiştirebilirsiniz. Sonra ekip onu adınız ve gerekçenizle birlikte görür.",
  "text: Your reason is saved.": "Gerekçeniz kaydedildi.",
  "text: Your reason, if you like": "Gerekçeniz (isteğe bağlı)",
  "text: Save reason": "Gerekçeyi kaydet",
  "text: Take back my vote": "Oyumu geri al",
  "text: Sample": "Numune",
  "text: Date": "Tarih",
  "text: Your vote": "Oyunuz",
  "text: Counted as": "Sayılan ağırlık",
  "text: Target": "Hedef",
  "text: Outcome": "Durum",
  "text: Result": "Sonuç",
  "text: Weight after": "Sonraki ağırlık",
  "text: Your calls": "Tahminleriniz",
  "text: Your votes will be listed here as they close.": "Oylamalar kapandıkça oylarınız burada listelenir.",
  "text: Close the vote?": "Oylama kapatılsın mı?",
  "text: Everyone will see the votes and the verdict. It can't be opened again.": "Oyları ve kararı herkes görecek. Oylama yeniden açılamaz.",
  "text: Close it": "Kapat",
  "text: For the head buyer": "Satın alma müdürü için",
  "text: Close the vote": "Oylamayı kapat",
  "text: Withdraw": "Geri çek",
  "text: Withdraw this sample?": "Bu numune geri çekilsin mi?",
  "text: Its votes are thrown away unseen, and it goes back among your drafts.": "Oyları açılmadan silinir ve numune taslaklarınıza döner.",
  "text: Withdraw it": "Evet, geri çek",
  "text: Buyer's desk": "Satın alma masası",
  "text: Everything that's waiting for you, from the first draft to the sales.": "İlk taslaktan satışlara kadar sizi bekleyen her şey.",
  "text: New sample": "Yeni numune",
  "text: Drafts": "Taslaklar",
  "text: No drafts.": "Taslak yok.",
  "text: Open votes": "Açık oylamalar",
  "text: No vote is open.": "Açık oylama yok.",
  "text: Opened": "Açılış:",
  "text: To make, or not": "Üretim kararı bekleyenler",
  "text: Nothing to decide.": "Karar bekleyen yok.",
  "text: Waiting for sales": "Satış rakamı bekleyenler",
  "text: Nothing is in production.": "Üretimde numune yok.",
  "text: Save draft": "Taslağı kaydet",
  "text: Cancel": "Vazgeç",
  "text: Edit the draft": "Taslağı düzenle",
  "text: Draft": "Taslak",
  "text: The team can't see this sample yet.": "Ekip bu numuneyi henüz göremiyor.",
  "text: Open the vote": "Oylamayı aç",
  "text: Edit": "Düzenle",
  "text: Delete": "Sil",
  "text: Name": "Ad",
  "text: Kind": "Tür",
  "text: Color": "Renk",
  "text: Price in lira": "Fiyat (TL)",
  "text: Sales target": "Satış hedefi",
  "text: The target is how many pieces have to sell for a yes to be right. It's fixed once the vote opens.": "Hedef, evet oyunun doğru çıkması için satılması gereken adettir. Oylama açıldıktan sonra değişmez.",
  "text: Notes for the team": "Ekip için notlar",
  "text: Fabric, fit, sizes, season": "Kumaş, kalıp, bedenler, sezon",
  "text: Open the vote?": "Oylama açılsın mı?",
  "text: The team will see this sample, and its details and target can no longer change.": "Ekip bu numuneyi görecek. Bilgileri ve hedefi artık değiştirilemeyecek.",
  "text: Open it": "Aç",
  "text: You can add a photo next.": "Sonraki adımda fotoğraf ekleyebilirsiniz.",
  "text: Delete this draft?": "Bu taslak silinsin mi?",
  "text: Delete it": "Evet, sil",
  "text: Price": "Fiyat",
  "text: Dress": "Elbise",
  "text: Blouse": "Bluz",
  "text: T-shirt": "Tişört",
  "text: Knitwear": "Triko",
  "text: Jacket": "Ceket",
  "text: Coat": "Kaban",
  "text: Trousers": "Pantolon",
  "text: Skirt": "Etek",
  "text: Other": "Diğer",
  "text: Black": "Siyah",
  "text: Ivory": "Ekru",
  "text: Gray": "Gri",
  "text: Camel": "Deve tüyü",
  "text: Brown": "Kahverengi",
  "text: Red": "Kırmızı",
  "text: Burgundy": "Bordo",
  "text: Pink": "Pembe",
  "text: Orange": "Turuncu",
  "text: Yellow": "Sarı",
  "text: Olive": "Haki",
  "text: Green": "Yeşil",
  "text: Sky blue": "Açık mavi",
  "text: Navy": "Lacivert",
  "text: Lilac": "Lila",
  "text: Patterned": "Desenli",
  "text: Vote": "Oylama",
  "text: Verdicts": "Kararlar",
  "text: Vote weight": "Oy ağırlığı",
  "text: Desk": "Masa",
  "text: People": "Ekip",
  "text: Sign out": "Çıkış yap",
  "text: Account menu": "Hesap menüsü",
  "text: Sign in again": "Yeniden giriş yapın",
  "text: Vote on which samples to make. The better your calls sell, the more your vote weighs.": "Hangi numunelerin üretileceğini oylayın. Tahminleriniz tuttukça oyunuzun ağırlığı artar.",
  "text: Who entered what": "Kim ne girdi",
  "text: The head buyer decides whether it's made.": "Üretilip üretilmeyeceğine satın alma müdürü karar verir.",
  "text: A sample that isn't made changes nobody's weight.": "Üretilmeyen bir numune kimsenin oy ağırlığını değiştirmez.",
  "text: Weights will move when its sales are entered.": "Satışları girildiğinde oy ağırlıkları değişecek.",
  "text: Make it": "Üret",
  "text: Don't make it": "Üretme",
  "text: Make it after all": "Yine de üret",
  "text: Enter sales": "Satışları gir",
  "text: It wasn't made": "Üretilmedi olarak işaretle",
  "text: Correct the sales": "Satışları düzelt",
  "text: You can't sell more than were made.": "Satılan adet, üretilenden fazla olamaz.",
  "text: Pieces made": "Üretilen adet",
  "text: Pieces sold": "Satılan adet",
  "text: That's fewer than the target. If every piece sells, no call is right or wrong. If any is left unsold, a no is right.": "Bu, hedeften az. Hepsi satılırsa hiçbir tahmin doğru ya da yanlış sayılmaz. Satılmayan kalırsa hayır oyu doğru çıkar.",
  "text: This can change its voters' weights from now on. No verdict changes.": "Bu, oy verenlerin bundan sonraki ağırlığını değiştirebilir. Hiçbir karar değişmez.",
  "text: Save sales": "Satışları kaydet",
  "text: Remove the sales": "Satışları kaldır",
  "text: Right call": "Doğru tahmin",
  "text: Wrong call": "Yanlış tahmin",
  "text: No change": "Etkisi yok",
  "text: Met its target": "Hedefi tuttu",
  "text: Missed its target": "Hedefi tutmadı",
  "text: Sold out below target": "Hedefin altında tükendi",
  "text: A run that sells out below its target changes nobody's weight.": "Hedefin altında tükenen bir üretim kimsenin ağırlığını değiştirmez.",
  "text: Not decided": "Karar bekliyor",
  "text: Not made": "Üretilmedi",
  "text: In production": "Üretimde",
  "text: Enable": "Etkinleştir",
  "text: Disable": "Devre dışı bırak",
  "text: Withdraw the invitation": "Daveti geri çek",
  "text: The invitation is on its way.": "Davet gönderiliyor.",
  "text: Invite someone": "Birini davet edin",
  "text: Their name": "Adı",
  "text: Their email": "E-posta adresi",
  "text: Their role": "Rolü",
  "text: An admin can demote or disable any other admin, including you.": "Bir yönetici, siz de dahil diğer yöneticilerin yetkisini düşürebilir ya da hesabını devre dışı bırakabilir.",
  "text: Invite": "Davet et",
  "text: Nobody joins without an invitation. A newcomer's vote weighs 5.": "Ekibe yalnızca davetle katılınır. Yeni gelenin oy ağırlığı 5'tir.",
  "text: Role": "Rol",
  "text: Status": "Durum",
  "text: Actions": "İşlemler",
  "text: Disabled": "Devre dışı",
  "text: Invited": "Davet edildi",
  "text: Active": "Etkin",
  "text: Team member": "Ekip üyesi",
  "text: Head buyer": "Satın alma müdürü",
  "text: Admin": "Yönetici",
  "text: Add a photo": "Fotoğraf ekle",
  "text: Change the photo": "Fotoğrafı değiştir",
  "text: Remove the photo": "Fotoğrafı kaldır",
  "text: Photo": "Fotoğraf",
  "text: Forgot your password?": "Şifrenizi mi unuttunuz?",
  "text: Email": "E-posta",
  "text: Send a link": "Bağlantı gönder",
  "text: If that address has an account, a link is on its way. We send at most one every ten minutes. If your invitation has expired, ask to be invited again.": "Bu adresin bir hesabı varsa bağlantı gönderiliyor. On dakikada en çok bir tane göndeririz. Davetinizin süresi dolduysa yeniden davet isteyin.",
  "text: Back": "Geri",
  "text: Choose a password": "Bir şifre belirleyin",
  "text: Your password has been set.": "Şifreniz belirlendi.",
  "text: Sign in with it": "Bu şifreyle giriş yap",
  "text: Password": "Şifre",
  "text: Set password": "Şifreyi belirle",
  "text: Get a new link": "Yeni bağlantı al",
  "text: Voting is open": "Oylama açık",
  "text: Choose a JPEG, PNG or WebP picture.": "JPEG, PNG ya da WebP biçiminde bir resim seçin.",
  "text: Welcome": "Hoş geldiniz",
  "text: Sign in": "Giriş yap",
  "text: Your session has ended.": "Oturumunuz sona erdi.",
  "text: Continue as a visitor": "Ziyaretçi olarak devam et",
  "text: Said yes": "Evet diyenler",
  "text: Said no": "Hayır diyenler",
  "text: Tie": "Eşit",
  "text: Weighted verdict": "Ağırlıklı karar",
  "text: Plain count": "Düz sayım",
  "text: Nobody.": "Kimse yok.",
  "text: The weights changed the answer here.": "Burada ağırlıklar sonucu değiştirdi.",
  "text: No vote has closed yet.": "Henüz kapanan oylama yok.",
  "text: What the team said, and how it turned out. Each pair of figures is yes first, then no.": "Ekip ne dedi, sonuç ne oldu. Her sayı çiftinde önce evet, sonra hayır gelir.",
  "text: Weighted verdict proved right": "Ağırlıklı karar doğru çıktı",
  "text: Plain count proved right": "Düz sayım doğru çıktı",
  "text: Weights changed the answer": "Ağırlıklar sonucu değiştirdi",
  "text: Closed": "Kapanış",
  "text: Sold": "Satılan",
  "text: Will it sell?": "Satar mı?",
  "text: Vote yes if you think a sample will reach its target. Votes stay hidden until the close.": "Bir numunenin hedefine ulaşacağını düşünüyorsanız evet deyin. Oylar kapanışa kadar gizli kalır.",
  "text: Your vote weighs": "Oyunuzun ağırlığı",
  "text: No samples are open. They'll appear here when the head buyer opens a vote.": "Açık numune yok. Satın alma müdürü bir oylama açtığında burada görünür.",
  "text: Latest verdicts": "Son kararlar",
  "text: See them all": "Tümünü gör",
  "text: Only your latest calls are drawn.": "Yalnızca son tahminleriniz çizildi.",
  "text: Your vote's weight": "Oyunuzun ağırlığı",
  "text: A yes is right if the sample met its target, and a no is right if it missed. Samples that weren't made, or that sold out below target, change nothing.": "Numune hedefi tuttuysa evet, tutmadıysa hayır doğrudur. Üretilmeyen ya da hedefin altında tükenen numuneler hiçbir şeyi değiştirmez.",
  "text: How it has moved": "Nasıl değişti",
  "text: It will move when sales prove one of your calls right or wrong.": "Satışlar bir tahmininizi doğru ya da yanlış çıkardığında ağırlığınız değişecek.",
  "text: Everyone starts at": "Herkesin başlangıcı",
  "text: Right calls": "Doğru tahminler",
  "text: Wrong calls": "Yanlış tahminler",
  "text: Try again": "Yeniden dene",
  "text: Remove": "Kaldır",
  "text: OK": "Tamam",
  "text: Notifications": "Bildirimler",
  "text: This browser is too old for this page, so parts of it may not work.": "Tarayıcınız bu sayfa için çok eski, bazı bölümler çalışmayabilir.",
  "text: A password has to be 1 to 4,096 bytes.": "Şifre 1 ile 4.096 bayt arasında olmalıdır.",
  "text: A service that this site needs isn't available. Please try again.": "Sitenin ihtiyaç duyduğu bir hizmet kullanılamıyor. Lütfen yeniden deneyin.",
  "text: Close the vote on this sample first.": "Önce bu numunenin oylamasını kapatın.",
  "text: Nobody has voted yet, so there's no verdict to reach.": "Henüz kimse oy vermediği için bir karara varılamaz.",
  "text: Sign in again first.": "Önce yeniden giriş yapın.",
  "text: Someone else has that name. Add a surname or an initial.": "Bu adı başkası kullanıyor. Soyadı ya da baş harf ekleyin.",
  "text: That account has been disabled.": "Bu hesap devre dışı bırakıldı.",
  "text: That account may be in use, so it can't be withdrawn.": "Bu hesap kullanımda olabileceği için daveti geri çekilemez.",
  "text: That account needs a code to sign in, and this page can't take one.": "Bu hesap giriş için kod istiyor, ancak bu sayfa kod alamıyor.",
  "text: That didn't go through, because this has changed since you saw it. Please check it and try again.": "Siz gördükten sonra değiştiği için işlem yapılmadı. Lütfen kontrol edip yeniden deneyin.",
  "text: That draft has been deleted, or put to the vote.": "Bu taslak silinmiş ya da oylamaya açılmış.",
  "text: That email address already has an account. If it's yours, sign in.": "Bu e-posta adresinin zaten bir hesabı var. Sizinse giriş yapın.",
  "text: That isn't a valid email address.": "Bu geçerli bir e-posta adresi değil.",
  "text: That isn't a valid name or email address.": "Bu geçerli bir ad ya da e-posta adresi değil.",
  "text: That isn't your current password.": "Mevcut şifreniz bu değil.",
  "text: That isn't your password.": "Şifreniz bu değil.",
  "text: That name or email address already has an account.": "Bu adın ya da e-posta adresinin zaten bir hesabı var.",
  "text: That name or email address already has an account. If it's yours, sign in.": "Bu adın ya da e-posta adresinin zaten bir hesabı var. Sizinse giriş yapın.",
  "text: That password is too common.": "Bu şifre çok yaygın.",
  "text: That sample has been withdrawn, or was never here.": "Bu numune geri çekilmiş ya da hiç var olmamış.",
  "text: The password is too long. It can be at most {count} bytes.": "Şifre çok uzun. En çok {count} bayt olabilir.",
  "text: The password is too long. It can have at most {count} characters.": "Şifre çok uzun. En çok {count} karakter olabilir.",
  "text: The password is too short. It needs at least {count} characters.": "Şifre çok kısa. En az {count} karakter olmalıdır.",
  "text: Giving a reason can't change your vote. Press Yes or No first.": "Gerekçe yazmak oyunuzu değiştiremez. Önce Evet ya da Hayır düğmesine basın.",
  "text: The vote on this sample has already closed.": "Bu numunenin oylaması kapandı.",
  "text: There have been too many attempts. Try again later.": "Çok fazla deneme yapıldı. Daha sonra yeniden deneyin.",
  "text: There's nothing here.": "Burada bir şey yok.",
  "text: This link has been used or has expired.": "Bu bağlantı kullanılmış ya da süresi dolmuş.",
  "text: This site can't send email yet.": "Bu site henüz e-posta gönderemiyor.",
  "text: This site has no room to save that. Please try again later.": "Sitede bunu kaydedecek yer yok. Lütfen daha sonra yeniden deneyin.",
  "text: Those details don't match an account.": "Bu bilgiler bir hesapla eşleşmiyor.",
  "text: Vote yes or no first.": "Önce evet ya da hayır oyu verin.",
  "text: You aren't allowed to do that.": "Bunu yapma yetkiniz yok.",
  "text: You don't have enough storage left for that.": "Bunun için yeterli depolama alanınız kalmadı.",
  "text: You don't have permission to do that.": "Bunu yapma yetkiniz yok.",
  "text: You need an invitation to join.": "Katılmak için davet gerekir.",
  "text: You sign in with your organization's account, so you can't add another way to sign in.": "Kurumunuzun hesabıyla giriş yaptığınız için başka bir giriş yolu ekleyemezsiniz.",
  "text: That collection has been deleted, or put to the vote.": "Bu koleksiyon silinmiş ya da oylamaya açılmış.",
  "text: This draft is in a collection, so its vote opens with the others.": "Bu taslak bir koleksiyonda olduğu için oylaması diğerleriyle birlikte açılır.",
  "text: {name} is already in another collection.": "{name} zaten başka bir koleksiyonda.",
  "site/src/collection_words.Say.places: {count, plural, one {# place} other {# places}}": "{count, plural, one {# kontenjan} other {# kontenjan}}",
  "site/src/collection_words.Say.terms: {places} · {weeks, plural, one {# week} other {# weeks}} on sale": "{places} · {weeks, plural, one {# hafta} other {# hafta}} satışta",
  "site/src/collection_words.Say.part_of: Collection: {name}": "Koleksiyon: {name}",
  "site/src/draft_choices.Say.chosen: {count, plural, =0 {No drafts chosen} one {# draft chosen} other {# drafts chosen}}": "{count, plural, =0 {Taslak seçilmedi} one {# taslak seçildi} other {# taslak seçildi}}",
  "text: Choose up to 60 drafts.": "En çok 60 taslak seçin.",
  "text: Enter a whole number from 1 to 52.": "1 ile 52 arasında bir tam sayı girin.",
  "text: Enter a whole number from 1 to 60.": "1 ile 60 arasında bir tam sayı girin.",
  "text: New collection": "Yeni koleksiyon",
  "text: Collections": "Koleksiyonlar",
  "text: In preparation": "Hazırlanıyor",
  "text: Places": "Kontenjan",
  "text: Weeks on sale": "Satış süresi (hafta)",
  "text: Places are how many samples the shop can make. The weeks tell people which sales to count.": "Kontenjan, mağazanın üretebileceği numune sayısıdır. Satış süresi, hangi satışların sayılacağını gösterir.",
  "text: No draft is free. You can add some later.": "Boşta taslak yok. Daha sonra ekleyebilirsiniz.",
  "text: Edit the collection": "Koleksiyonu düzenle",
  "text: Save collection": "Koleksiyonu kaydet",
  "text: The team can't see this collection yet.": "Ekip bu koleksiyonu henüz göremiyor.",
  "text: Delete this collection?": "Bu koleksiyon silinsin mi?",
  "text: Its drafts are kept.": "Taslakları silinmez.",
  "text: A collection needs at least two samples to open.": "Bir koleksiyonun açılması için en az iki numune gerekir.",
  "text: That collection has been withdrawn, or was never here.": "Bu koleksiyon geri çekilmiş ya da hiç var olmamış.",
  "text: This is the last sample in its collection. Withdraw the whole collection.": "Bu, koleksiyonundaki son numune. Koleksiyonun tamamını geri çekin.",
  "site/src/garment_words.Say.period: {pieces} in {weeks, plural, one {# week} other {# weeks}}": "{weeks, plural, one {# haftada} other {# haftada}} {pieces}",
  "site/src/sample_cards.Say.progress: You've voted on {voted, number} of {all, number}": "{all, number} numuneden {voted, number} tanesine oy verdiniz",
  "text: Withdraw the collection": "Koleksiyonu geri çek",
  "text: Withdraw this collection?": "Bu koleksiyon geri çekilsin mi?",
  "text: All its votes are thrown away unseen, and it goes back into preparation.": "Bütün oyları açılmadan silinir ve koleksiyon hazırlık aşamasına döner.",
  "text: Open the votes": "Oylamaları aç",
  "text: Open all the votes?": "Bütün oylamalar açılsın mı?",
  "text: The team will see this collection. Nothing about it can change then, and no sample can join it.": "Ekip bu koleksiyonu görecek. Bilgileri artık değiştirilemeyecek ve numune eklenemeyecek.",
  "text: Open them": "Hepsini aç",
  "text: Close the votes": "Oylamaları kapat",
  "text: Close all the votes?": "Bütün oylamalar kapatılsın mı?",
  "text: Everyone will see the votes and the ranking. They can't be opened again.": "Oyları ve sıralamayı herkes görecek. Oylamalar yeniden açılamaz.",
  "text: Close them": "Hepsini kapat",
  "text: This sample is in a collection, so its vote closes with the others.": "Bu numune bir koleksiyonda olduğu için oylaması diğerleriyle birlikte kapanır.",
  "text: The collection can't close yet, since nobody has voted on: {names}": "Şu numunelere kimse oy vermediği için koleksiyon henüz kapatılamaz: {names}",
  "text: This collection has already closed.": "Bu koleksiyonun oylaması kapandı.",
  "text: Samples rank by yes weight minus no weight, and then by the plain count. A pick is only advice.": "Numuneler önce evet ve hayır ağırlıklarının farkına, sonra düz sayıma göre sıralanır. Seçim yalnızca bir öneridir.",
  "text: Rank": "Sıra",
  "text: Advice": "Öneri",
  "text: Plain rank": "Düz sayım sırası",
  "text: Ranking": "Sıralama",
  "text: Picked": "Seçildi",
  "text: Tied for a place": "Kontenjan için berabere",
  "site/src/decisions.Say.decision: Decision on {sample}": "{sample} için karar",
  "site/src/decisions.Say.made: {sample}: pieces made": "{sample}: üretilen adet",
  "site/src/decisions.Say.sold: {sample}: pieces sold": "{sample}: satılan adet",
  "site/src/decisions.Say.changed: This was changed meanwhile to “{outcome}”. Save again to replace that.": "Bu arada “{outcome}” olarak değiştirildi. Üzerine yazmak için yeniden kaydedin.",
  "text: Made and sold": "Üretildi ve satıldı",
  "text: Your changes are saved.": "Değişiklikleriniz kaydedildi.",
  "text: Sales can change their voters' weights from now on. No verdict or rank changes.": "Satışlar, oy verenlerin bundan sonraki ağırlığını değiştirebilir. Hiçbir karar ya da sıra değişmez.",
  "text: Save changes": "Değişiklikleri kaydet",
  "text: Your changes couldn't be saved on this device.": "Değişiklikleriniz bu cihazda saklanamadı.",
  "text: Decision and sales": "Karar ve satışlar",
  "text: Each row has to be a different sample of this collection.": "Her satır bu koleksiyonun farklı bir numunesi olmalıdır.",
  "text: That isn't valid.": "Bu geçerli değil.",
  "text: Samples": "Numuneler",
  "text: This sample has already been tried again.": "Bu numune zaten yeniden denendi.",
  "site/src/try_links.Say.another_try: Another try at {name}": "{name} için yeni bir deneme",
  "site/src/try_links.Say.tried_again: Tried again as {name}": "{name} adıyla yeniden denendi",
  "site/src/desk_screen.Say.closed: Closed": "Kapandı",
  "site/src/photo_picker.Say.waiting: {count, plural, one {Waiting for this photo} other {Waiting for these photos}} to be saved or removed: {drafts}": "{count, plural, one {Şu fotoğrafın} other {Şu fotoğrafların}} kaydedilmesi ya da kaldırılması bekleniyor: {drafts}",
  "text: This photo isn't saved, and its draft has been deleted or put to the vote.": "Bu fotoğraf kaydedilmedi. Taslağı silinmiş ya da oylamaya açılmış.",
  "site/src/decisions.Say.unsaved: {count, plural, one {# row has} other {# rows have}} unsaved changes.": "{count, plural, one {# satırda} other {# satırda}} kaydedilmemiş değişiklik var.",
  "text: Unsaved": "Kaydedilmedi",
  "text: Discard changes": "Değişikliklerden vazgeç",
  "text: Discard your unsaved changes?": "Kaydedilmemiş değişiklikleriniz silinsin mi?",
  "text: Discard them": "Hepsini sil",
  "text: Your last press wasn't saved.": "Son tıklamanız kaydedilmedi.",
  "text: A name can only have letters, digits, spaces, full stops, hyphens and apostrophes, and needs at least one letter.": "Bir adda yalnızca harf, rakam, boşluk, nokta, kısa çizgi ve kesme işareti olabilir. En az bir harf gerekir."
}

בוקר טוב לכולם, ושלום לאנשים החדשים שהצטרפו לצוות השבוע. תודה רבה על כל העזרה עם הגרסה אתמול. אני יודע שזה היה יום ארוך, אבל בסוף הצלחנו, והלקוחות נראים מאוד מרוצים.
אתה יכול בבקשה לשלוח לי את המסמך לפני הפגישה? אני רוצה לקרוא אותו ברכבת. אם אין לך זמן היום, פשוט תגיד לי ונדבר על זה מחר אחרי הצהריים. סליחה על התשובה המאוחרת, לא הייתי ליד המחשב.
השרת נפל שוב בלילה בערך באחת עשרה. אנחנו חושבים שהבעיה היא בבסיס הנתונים, כי כל שאילתה נהייתה איטית מיד אחרי שהגיבוי התחיל. דוד בודק את זה עכשיו. הוא אומר שהתקלה תתוקן תוך שעה או שעתיים.
מי רוצה לצאת לאכול? יש מקום קטן ונחמד מעבר לפינה שמכין לחם טרי, מרק ופיצה. יש להם גם קפה, מיץ ועוגות. בדרך כלל שקט שם עד שתים עשרה וחצי, אז אולי כדאי שנצא מוקדם.
העליתי שינוי קטן לענף הראשי. מישהו יכול לעבור על הקוד שלי כשתהיה לו דקה? רוב הבדיקות עוברות, למרות שאחת עדיין נכשלת ואני לא מצליחה להבין למה. תרגישו חופשי להוסיף הערות או לשאול שאלות.
מה דעתך על העיצוב החדש? אישית אני מעדיף את הצבע הכחול, מפני שהרבה יותר קל לראות את הטקסט בטלפון. צריך עוד קצת רווח בין הכפתורים, ותיבת החיפוש תיראה טוב יותר בראש העמוד.
נא לזכור לעדכן את הסיסמה שלכם עד יום חמישי. הקישור נמצא בהודעה שקיבלתם מהתמיכה. אף פעם אל תתנו אותה לאף אחד, אפילו אם הוא אומר שהוא עובד כאן. בדקו היטב את הכתובת, ופתחו רק קבצים שציפיתם להם.
הפרויקט הבא שלנו מתחיל בינואר. קודם חייבים להסכים על תקציב, אחר כך לכתוב תוכנית קצרה ולהציג אותה למנהלת. היא ביקשה שלוש אפשרויות, כל אחת עם מחיר, לוח זמנים ורשימת סיכונים. כמה מפתחים פנויים?
אני עובדת מהבית ביום שני וביום רביעי בגלל שהבת שלי חולה. תתקשרו אליי אם יש משהו דחוף. בראשון ובשלישי אהיה במשרד כרגיל. שיהיה לכם סוף שבוע נעים עם המשפחה והחברים, שבת שלום!
כן, זה נשמע לי בסדר גמור. לא, עוד לא, אנחנו מחכים לתשובה שלהם. בטח, אין בעיה. איפה שמת את המפתחות? באיזה חדר אנחנו? מה נשמע, מה שלומך? תודה, זה בדיוק מה שהייתי צריך. נתראה בערב, להתראות.
המשתמש לוחץ על התפריט, בוחר שפה ומקליד הודעה. שום דבר לא קורה במשך כמה שניות, ואז מופיעה שגיאה על המסך. דיווחו על הבאג הזה ארבע פעמים בחודש האחרון, ולכן חשוב לתת לו עדיפות גבוהה.
כשהייתי ילד גרנו בבית קטן ליד הנהר. בכל קיץ אחי ואני היינו הולכים בשדות, מטפסים על עצים ושוחים עד שירד החושך. אמא שלנו תמיד ידעה איפה למצוא אותנו, ומעולם לא דאגה.
יורד גשם מאז חמש, והכבישים כבר חסומים. סעו באוטובוס אם אתם יכולים, או חכו עד שהפקקים ייגמרו. מזג האוויר אמור להשתפר לקראת הערב, אבל בכל זאת תביאו מעיל חם.
לפני ההתקנה צריך לבנות את החבילה, להריץ את הבדיקות ולוודא שההגדרות נכונות. שמרו עותק של הקובץ הקודם למקרה שמשהו ישתבש. ברגע שהמערכת פועלת, עקבו אחרי הזיכרון והרשת במשך זמן מה.
הציעו לו את התפקיד, וכנראה שהוא יתחיל בחודש הבא. הניסיון שלו באבטחת מידע ובפיתוח מוצרים באמת מרשים. ראיינו גם שני מועמדים אחרים, ושניהם היו חזקים, כך שההחלטה הייתה די קשה.
הנה סיכום מהיר של הדיון. המכירות עלו בשמונה אחוזים ברבעון הזה, וההוצאות נשארו כמעט אותו דבר. עם זאת, חברות גדולות ממשיכות לבקש דברים שעוד לא בנינו, כמו ייצוא אוטומטי וכניסה מאובטחת.
מישהי יודעת איך לחבר את המחשב הנייד למדפסת? ניסיתי לכבות ולהדליק אותו, בלי הצלחה. ייתכן שהכבל מקולקל. לא משנה, מצאתי את ההוראות במטבח, מתחת לארגז של ספרים ישנים.
מזל טוב על התינוק, איזה חדשות נפלאות! קחי כמה זמן שאת צריכה, ואל תחשבי על העבודה בכלל. אנחנו אוספים כסף למתנה, אז בואו לשולחן שלי אם אתם רוצים להשתתף ולחתום על הברכה. מתי אפשר לעשות את זה?
